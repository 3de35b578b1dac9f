// The words that players read. Each text here leaves off its last newline.
import ./command { Mistake, max_name_size }
import ./news { News, View }
import ./secret { Secret }

pub const greeting = """
  ANYWHERE BUT THE BRIARS
  Steal carrots, get caught, and talk the fox into throwing you home.
  What's your name, rabbit?
  """

pub const help = """
  look   see how things stand
  who    see who has the most carrots
  quit   leave, and give up your carrots
  """

pub const name_taken = "Somebody here has that name. Try another."
pub const farewell = "You slip away under the hedge."

pub fn bad_name() -> Text {
  "A name is 1 to {max_name_size} letters, from a to z. Try another."
}

pub fn of_mistake(mistake: Mistake) -> Text {
  match mistake {
    :unknown_command => "Rabbits can't do that. Type help to see what they can."
  }
}

pub fn of_news(news: News) -> Text {
  match news {
    :welcomed(name, secret) => "Welcome, {name}. {of_secret(secret)}\nType help for the rules."
    :looked(view) => of_view(view)
    :scores(scores) => {
      scores.map(score => "{score.name.pad_end(max_name_size)} {carrots(score.carrots)}").join("\n")
    }
  }
}

fn of_view(view: View) -> Text {
  "{of_secret(view.rabbit.secret)} You have {carrots(view.rabbit.carrots)}."
}

fn of_secret(secret: Secret) -> Text {
  "You're at home in the {secret.home.name}, and you dread the {secret.dread.name}."
}

fn carrots(count: Int) -> Text { count.with_noun("carrot", "carrots") }
