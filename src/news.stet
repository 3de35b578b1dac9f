// What the game tells its players, before it's put into words.
import ./fox { Fox }
import ./gossip { Gossip, Meeting, Reputation }
import ./plea { Trick }
import ./rabbit { Doing, Haul, Rabbit, Raid }
import ./secret { Secret }
import ./skulk { Throw }

pub type News =
  | welcomed(name: Text, Secret, seconds_remembered: Int?)
  | looked(View)
  | scores(List<Score>)
  | not_now(Doing, seconds_left: Int)
  | set_out(Raid)
  | got_away(Raid, total: Int)
  | caught(Raid)
  | stalled(Fox, seconds_left: Int)
  | already_stalled(seconds_left: Int)
  | thrown(Throw, recalls_howl: Bool, unheeded: Trick?)
  | landed_home(Throw, Haul, may_taunt: Bool)
  | pretended(Throw, lost: Haul, seconds: Int)
  | bolted(Fox, kept: Haul, total: Int)
  | taunted(Throw, gained: Int, total: Int)
  | nothing_to_reveal
  | still_spoiled(Trick, seconds_left: Int)
  | spoiled(taunter: Text, Fox, Trick)  // Everyone hears this, so it leaves out the ground.
  | limped(lost: Haul, seconds: Int)
  | howled(lost: Haul, seconds: Int)
  | recovered
  | began_digging(seconds: Int)
  | moved_in(Secret)
  | hid(Meeting, seconds: Int)
  | overheard(Gossip, Reputation)
  | hid_to_whisper(Meeting, seconds: Int)
  | whisper_refused(spoiled: Trick, seconds_left: Int)
  | whispered(Meeting)
  | whispered_in_vain(Meeting, spoiled: Trick)

// What a rabbit sees when it looks around.
pub data View { rabbit: Rabbit, now: Int, spoiled: Trick? }

pub data Score { name: Text, carrots: Int }

pub type Audience = player(Text) | everyone

pub data Letter { to: Audience, news: News }

// The news that one change to the game has caused, in order.
pub type Post { pub readonly letters: List<Letter> = [] }

pub fn Post.new() -> Post { Post {} }

pub fn Post.tell(edit self, to: Str, take news: News) {
  claim @letters.size == old @letters.size + 1 and @letters.last()?.to == Audience.player(to)

  @letters.push(Letter { to: :player(to), news })
}

pub fn Post.announce(edit self, take news: News) { @letters.push(Letter { to: :everyone, news }) }
