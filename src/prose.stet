// The words that players read. Each text here leaves off its last newline.
import ./command { Mistake, max_name_size }
import ./fox { Fox }
import ./gossip { Gossip, Meeting, Opinion, Reputation }
import ./ground { Ground }
import ./mind { memory_seconds }
import ./news { News, View }
import ./plea { Manner, Trick }
import ./rabbit { Doing, max_haul, plea_seconds, reaction_seconds, stall_seconds }
import ./secret { Secret }
import ./skulk { Throw }
import ./story { Story }

pub const greeting = """
  ANYWHERE BUT THE BRIARS
  Steal carrots, get caught, and talk the fox into throwing you home.
  What's your name, rabbit?
  """

pub const help = """
  A fox that catches you throws you wherever he thinks you'll hate most. Trick him into
  throwing you home, and you keep your haul. But foxes learn, and they swap stories.
  When you're free:
    raid GARDEN [1-10]  go for that many carrots, or 5. Take 10, and you're sure to be caught
    spy                 overhear the next two foxes to meet, and learn what they'll believe
    whisper TRICK GROUND
                        tell the next two foxes to meet that you used that trick there, and howled,
                        as in: whisper shrug bog. A fox believes the rumour until he learns that
                        you've since bolted, taunted or limped there
    surrender FOX       get caught with empty paws, to plant a story
    dig                 spend a turn moving to a new secret home
  When you're caught (mix the first three on one line, as in: beg bog boast gorse):
    beg GROUND          "Anywhere but there!"
    boast GROUND        "I'd love it there!"
    shrug GROUND        "It's all the same to me."
    hush                say nothing
    stall               get 15 more seconds to plead, once in each capture. It's free, and the fox
                        won't hold it against you
  When you're thrown home:
    bolt                run off with your haul
    howl                give up your haul and a turn, so that he trusts your plea
    taunt               double your haul, and spoil that trick for every rabbit for five minutes.
                        Nobody can taunt while any trick is spoiled
  At any time: look, who, help, and quit, which gives up your carrots.
  """

pub const name_taken = "Somebody here has that name. Try another."
pub const too_long = "That line was too long."
pub const farewell = "You slip away under the hedge."
pub const fell_behind = "You fell too far behind."
pub const dozed_off = "You've been quiet for so long that you've dozed off."
pub const warren_full = "The warren is full. Try again later."
pub const warren_closing = "The warren is closing for now."

pub fn bad_name() -> Text {
  "A name is 1 to {max_name_size} letters, from a to z, and not a fox's. Try another."
}

pub fn of_mistake(mistake: Mistake) -> Text {
  match mistake {
    :unknown_command => "Rabbits can't do that. Type help to see what they can."
    :unknown_garden => "Which garden? There's {Fox.all.map(fox => fox.garden).join(", ")}."
    :bad_haul => "You can carry 1 to {max_haul} carrots."
    :bad_plea => "Follow beg, boast or shrug with one ground, as in: beg bog boast gorse"
    :unknown_ground => "Which ground? There's {grounds()}."
    :repeated_plea => "A plea can use each trick once, and mention each ground once."
    :bad_whisper => "Whisper one of beg, boast and shrug, and one ground, as in: whisper shrug bog"
  }
}

pub fn of_news(news: News) -> Text {
  match news {
    :welcomed(name, secret, seconds_remembered) => of_welcome(name, secret, seconds_remembered)
    :looked(view) => of_view(view)
    :scores(scores) => {
      scores.map(score => "{score.name.pad_end(max_name_size)} {carrots(score.carrots)}").join("\n")
    }
    :not_now(doing, seconds) => "Not now. {of_doing(doing, seconds)}"
    :set_out(raid) if raid.haul == 0 => "You stroll up to {raid.fox.title} with empty paws..."
    :set_out(raid) => "You creep into the {raid.fox.garden} garden for {carrots(raid.haul)}..."
    :got_away(raid, total) => "{raid.fox.title} never sees you. {of_gain(raid.haul, total)}"
    :caught(raid) => """
      SNAP! {raid.fox.title} has you by the ears. {temperament(raid.fox.hunch)}
      "Now, where would you hate to be thrown?" He eyes the {grounds()}.
      You have {plea_seconds}s to beg, boast or shrug, as in: beg bog boast gorse
      Need longer? Type stall, once, for {stall_seconds}s more.
      """
    :stalled(fox, seconds) =>
      "You hem and haw, and {fox.title} waits. You now have {seconds}s to plead."
    :already_stalled(seconds) => "You've stalled already. You have {seconds}s left to plead."
    :thrown(throw, recalls_howl, unheeded) => of_throw(throw, recalls_howl, unheeded)
    :landed_home(throw, haul, may_taunt) => of_homecoming(throw, haul, may_taunt)
    :pretended(throw, lost, seconds) => {
      "You howl and thrash{dropping(lost)}, and lose a turn ({seconds}s). {throw.fox.title} believes every bit of it."
    }
    :bolted(fox, kept, total) => {
      "You bolt, and {fox.title} sees that he's been had. {of_gain(kept, total)}"
    }
    :taunted(throw, gained, total) => {
      cry = "\"Born and bred in the {throw.ground.name}!\""
      "{cry} Off storms {throw.fox.title}, leaving his garden open. {of_gain(gained, total)}"
    }
    :nothing_to_reveal => "You used no trick to get here, so there's none to crow about."
    :still_spoiled(trick, seconds) => {
      "Nobody can taunt while {of_manner(trick)} is spoiled. The foxes will forget in {seconds}s."
    }
    :spoiled(taunter, fox, trick) => """
      ** {taunter} has taunted {fox.title}, who is telling every fox in the county.
      ** For {memory_seconds / 60} minutes, none of them will fall for {of_manner(trick)}.
      """
    :limped(lost, seconds) => "Ouch. You limp off{dropping(lost)}, and lose a turn ({seconds}s)."
    :howled(lost, seconds) => """
      Not here! You howl{dropping(lost)}, and lose two turns ({seconds}s).
      He knows what you dread, and he'll tell the others. It may be time to dig.
      """
    :recovered => "You shake yourself off. You're back in play."
    :began_digging(seconds) => "You set off to dig a burrow where no fox will look ({seconds}s)."
    :moved_in(secret) => "The new burrow is ready. {of_secret(secret)}"
    :hid(meeting, seconds) =>
      "You hide among the old oak's roots, to wait for {of_pair(meeting)} ({seconds}s)."
    :overheard(heard, reputation) => of_gossip(heard, reputation)
    :hid_to_whisper(meeting, seconds) => "You hide at the old oak with a rumour to whisper, and wait for {of_pair(meeting)} ({seconds}s)."
    :whisper_refused(trick, seconds) => "No fox would believe that while {of_manner(trick)} is spoiled. The foxes will forget in {seconds}s."
    :whispered(meeting) => "{of_pair(meeting)} meet, and hear your rumour. You creep away."
    :whispered_in_vain(meeting, trick) => "{of_pair(meeting)} meet, but {of_manner(trick)} is spoiled now, so you start no rumour. You creep away."
  }
}

fn of_welcome(name: Str, secret: Secret, seconds_remembered: Int?) -> Text {
  var lines: List<Text> = ["Welcome, {name}. {of_secret(secret)}"]
  if seconds_remembered is some(seconds) {
    lines.push(
      "The foxes will mistake you for an earlier rabbit of this name, until they forget it in {seconds}s."
    )
  }

  lines.push("Try: raid manor 10. Or type help.")
  lines.join("\n")
}

fn of_homecoming(throw: Throw, haul: Int, may_taunt: Bool) -> Text {
  choices = """
    Home sweet home! But {throw.fox.title} is watching. You have {reaction_seconds}s to choose:
      bolt   keep {carrots(haul)}, and let him see that he's been had
      howl   give up your haul and a turn, and he'll think that you hate it here
    """
  if not may_taunt { return choices }
  "{choices}\n  taunt  make it {carrots(2 * haul)}, and spoil {of_manner(throw.manner)} for the whole warren"
}

table of_manner(manner: Manner) -> Str {
  :beg     => "begging"
  :boast   => "boasting"
  :shrug   => "shrugging"
  :silence => "silence"
}

fn of_pair(meeting: Meeting) -> Text { "{meeting.first.title} and {meeting.second.title}" }

fn of_gossip(heard: Gossip, reputation: Reputation) -> Text {
  var lines: List<Text> = [
    "{of_pair(heard.meeting)} meet, and swap {heard.swapped.with_noun("new story", "new stories")}.",
  ]
  for retold in heard.latest {
    doubt = if retold.is_believed { "" } else { " Neither believes it." }
    lines.push("  {of_story(retold.story)}{doubt}")
  }

  lines.push("How much real fear they hear in each plea, out of 100:")
  for opinion in heard.opinions { lines.push("  {of_opinion(opinion)}") }
  known = reputation.map(((outcome, ground)) => "{outcome.name} in the {ground.name}")
  lines.push(
    if known.is_empty() {
      "They know nothing of you."
    } else {
      "They know that you {known.join(", ")}."
    }
  )
  lines.push("You creep away.")
  lines.join("\n")
}

fn of_story(story: Story) -> Text {
  plea = "{story.rabbit} {spoke(story.manner)} the {story.ground.name}"
  witness = story.witness else return "\"They say that {plea}, and howled there.\""
  "\"{plea}. {witness.title} threw it there, and it {story.outcome.name}.\""
}

table spoke(manner: Manner) -> Str {
  :beg     => "begged to be spared"
  :boast   => "boasted about"
  :shrug   => "shrugged at"
  :silence => "never mentioned"
}

fn of_opinion(opinion: Opinion) -> Text {
  trusts = opinion.trusts.map(((manner, trust)) => "{manner.name} {trust}")
  "{opinion.fox.title}: {trusts.join(", ")}"
}

fn of_throw(throw: Throw, recalls_howl: Bool, unheeded: Trick?) -> Text {
  remark = if recalls_howl {
    "I know what makes you howl,"
  } else if throw.manner == :silence and unheeded is not none {
    "I'll make up my own mind,"  // The rabbit may well have mentioned this ground.
  } else {
    jeer(throw.manner)
  }

  fling = "\"{remark}\" says {throw.fox.title}, and flings you into the {throw.ground.name}."
  spoiled = unheeded else return fling
  "{throw.fox.title} has heard it all before, and pays no heed to your {of_manner(spoiled)}.\n{fling}"
}

table temperament(hunch: Manner) -> Str {
  :beg     => "He always liked to hear a rabbit beg."
  :boast   => "He was raised to think that boasters are cowards."
  :shrug   => "He never did trust a calm rabbit."
  :silence => "He listens for what isn't said."
}

table jeer(manner: Manner) -> Str {
  :beg     => "Anywhere but there? Then there it is,"
  :boast   => "Brave words. I can see your whiskers trembling,"
  :shrug   => "Nobody cares as little as that,"
  :silence => "There's one place you took care not to mention,"
}

fn dropping(haul: Int) -> Text {
  if haul == 0 { "" } else { ", dropping {carrots(haul)}" }
}

fn grounds() -> Text { Ground.all.map(ground => ground.name).join(", ") }

fn of_view(view: View) -> Text {
  rabbit = view.rabbit
  meeting = gossip.next_meeting(view.now)
  gardens = Fox.all.map(fox => "{fox.garden} ({fox.title})").join(", ")
  scene = """
    {of_doing(rabbit.doing, rabbit.until - view.now)} You have {carrots(rabbit.carrots)}.
    {of_secret(rabbit.secret)}
    Gardens: {gardens}.
    {of_pair(meeting)} meet at the old oak in {meeting.at - view.now}s.
    """
  spoiled = view.spoiled else return scene
  "{scene}\nNo fox will fall for {of_manner(spoiled)}."
}

fn of_doing(doing: Doing, seconds: Int) -> Text {
  match doing {
    :nothing => "You're free to roam."
    :raiding(raid) if raid.haul == 0 => "You're strolling up to {raid.fox.title} ({seconds}s)."
    :raiding(raid) => "You're raiding the {raid.fox.garden} garden ({seconds}s)."
    :digging => "You're digging a new burrow ({seconds}s)."
    :spying => "You're hiding at the old oak ({seconds}s)."
    :whispering(_, _) => "You're waiting to whisper at the old oak ({seconds}s)."
    :held(raid, _) => "{raid.fox.title} is waiting for you to beg, boast or shrug ({seconds}s)."
    :landed_home(throw, _, _) => "{throw.fox.title} is watching to see what you do ({seconds}s)."
    :recovering(_) => "You're lying low ({seconds}s)."
  }
}

fn of_gain(haul: Int, total: Int) -> Text { "You bring home {carrots(haul)}, and have {total}." }

fn of_secret(secret: Secret) -> Text {
  "You're at home in the {secret.home.name}, and you dread the {secret.dread.name}."
}

fn carrots(count: Int) -> Text { count.with_noun("carrot", "carrots") }
