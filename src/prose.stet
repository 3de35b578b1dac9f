// The words that players read. Each text here leaves off its last newline.
import ./command { Mistake, max_name_size }
import ./fox { Fox }
import ./news { News, View }
import ./rabbit { Doing, max_haul }
import ./secret { Secret }

pub const greeting = """
  ANYWHERE BUT THE BRIARS
  Steal carrots, get caught, and talk the fox into throwing you home.
  What's your name, rabbit?
  """

pub const help = """
  raid GARDEN [1-10]  steal that many carrots, or 5
  look                see how things stand
  who                 see who has the most carrots
  quit                leave, and give up your carrots
  """

pub const name_taken = "Somebody here has that name. Try another."
pub const farewell = "You slip away under the hedge."

pub fn bad_name() -> Text {
  "A name is 1 to {max_name_size} letters, from a to z, and not a fox's. Try another."
}

pub fn of_mistake(mistake: Mistake) -> Text {
  match mistake {
    :unknown_command => "Rabbits can't do that. Type help to see what they can."
    :unknown_garden => "Which garden? There's {Fox.all.map(fox => fox.garden).join(", ")}."
    :bad_haul => "You can carry 1 to {max_haul} carrots."
  }
}

pub fn of_news(news: News) -> Text {
  match news {
    :welcomed(name, secret) => "Welcome, {name}. {of_secret(secret)}\nType help for the rules."
    :looked(view) => of_view(view)
    :scores(scores) => {
      scores.map(score => "{score.name.pad_end(max_name_size)} {carrots(score.carrots)}").join("\n")
    }
    :busy(doing, seconds) => "Not now. {of_doing(doing, seconds)}"
    :set_out(raid) => "You creep into the {raid.fox.garden} garden for {carrots(raid.haul)}..."
    :got_away(raid, total) => "{raid.fox.title} never sees you. {of_gain(raid.haul, total)}"
  }
}

fn of_view(view: View) -> Text {
  rabbit = view.rabbit
  gardens = Fox.all.map(fox => "{fox.garden} ({fox.title})").join(", ")
  """
    {of_doing(rabbit.doing, rabbit.until - view.now)} You have {carrots(rabbit.carrots)}.
    {of_secret(rabbit.secret)}
    Gardens: {gardens}.
    """
}

fn of_doing(doing: Doing, seconds: Int) -> Text {
  match doing {
    :nothing => "You're free to roam."
    :raiding(raid) => "You're raiding the {raid.fox.garden} garden ({seconds}s)."
  }
}

fn of_gain(haul: Int, total: Int) -> Text { "You bring home {carrots(haul)}, and have {total}." }

fn of_secret(secret: Secret) -> Text {
  "You're at home in the {secret.home.name}, and you dread the {secret.dread.name}."
}

fn carrots(count: Int) -> Text { count.with_noun("carrot", "carrots") }
