// One player's rabbit, and what it's doing. Times are in seconds since the game began.
import ./fox { Fox }
import ./gossip
import ./ground { Ground }
import ./plea { Trick }
import ./secret { Secret }
import ./skulk { Rumour, Throw }

pub const raid_seconds = 5
pub const plea_seconds = 30
pub const stall_seconds = 15
pub const reaction_seconds = 15
pub const turn_seconds = 10
const max_capture_seconds = 60
pub const max_haul = 10

pub type Haul = Int where 0 <= it <= max_haul

// A rabbit that goes for no carrots is giving itself up.
pub data Raid { fox: Fox, haul: Haul }

pub type Doing =
  | nothing
  | raiding(Raid)
  | spying
  | whispering(Trick, Ground)
  | digging
  | held(Raid, caught_at: Int)
  | landed_home(Throw, Haul, caught_at: Int)
  | recovering(caught_at: Int)

pub type Rabbit {
  pub readonly name: Text,
  pub readonly secret: Secret,
  pub readonly carrots: Int = 0,  // brought safely home
  pub readonly doing: Doing = :nothing,
  pub readonly until: Int = 0,             // when what it's doing ends by itself
  pub readonly has_stalled: Bool = false,  // in its latest capture
}
  claim every method { @carrots >= old @carrots }
  claim every method { @name == old @name }
  // A captive has 30 seconds to plead, or 45 once it has stalled. Without a stall, each stage ends
  // soon enough to leave time for the rest. With one, each still ends within the minute.
  claim match @doing {
    :held(_, caught_at) => @until == caught_at + if @has_stalled { 45 } else { 30 }
    :landed_home(_, _, caught_at) | :recovering(caught_at) if @has_stalled =>
      @until <= caught_at + 60
    :landed_home(_, _, caught_at) => @until <= caught_at + plea_seconds + reaction_seconds
    :recovering(caught_at) => @until <= caught_at + plea_seconds + reaction_seconds + turn_seconds
    :spying | :whispering(_, _) => gossip.is_meeting_time(@until)
    :nothing | :raiding(_) | :digging => true
  }

// A rabbit keeps the carrots that it has brought home, and a captive's minute never starts again.
// If its secret changes, it keeps neither its old home nor its old dread.
pub spec fn is_fair(before: Rabbit, after: Rabbit) -> Bool {
  after.carrots >= before.carrots
    and (before.caught_at() is none or after.is_free() or after.caught_at() == before.caught_at())
    and (after.secret == before.secret or after.secret.is_all_new(before.secret))
}

// Each capture begins with its stall unused, and only a new capture gives one back.
pub spec fn keeps_count_of_stalls(before: Rabbit, after: Rabbit) -> Bool {
  if before.caught_at() is none and after.caught_at() is not none {
    not after.has_stalled
  } else {
    after.has_stalled == before.has_stalled
  }
}

pub fn Rabbit.new(name: Str, secret: Secret) -> Rabbit { Rabbit { name, secret } }

pub fn Rabbit.is_free(self) -> Bool { @doing is :nothing }

// When the rabbit was caught, if it's not back in play yet.
pub fn Rabbit.caught_at(self) -> Int? {
  claim (result is none)
    == (@doing is :nothing | :raiding(_) | :spying | :whispering(_, _) | :digging)

  match @doing {
    :held(_, at) | :landed_home(_, _, at) | :recovering(at) => at
    :nothing | :raiding(_) | :spying | :whispering(_, _) | :digging => none
  }
}

// It's 1 if the rabbit was caught before `now`, and has yet to show what it makes of its throw.
pub spec fn Rabbit.stories_owed(self, now: Int) -> Int {
  if @doing is :held(_, at) | :landed_home(_, _, at) and at < now { 1 } else { 0 }
}

// What it's waiting to whisper, unless that trick has been spoiled meanwhile.
pub fn Rabbit.rumour(self, spoiled: Trick?) -> Rumour? {
  :whispering(trick, ground) = @doing else return none
  if spoiled == trick { none } else { Rumour { rabbit: @name, trick, ground } }
}

pub fn Rabbit.is_due(self, now: Int) -> Bool { not @is_free() and now >= @until }

pub fn Rabbit.start_raid(edit self, raid: Raid, now: Int) {
  require @is_free()

  @doing = :raiding(raid)
  @until = now + raid_seconds
}

pub fn Rabbit.start_spying(edit self, until: Int) {
  require @is_free()
  proved require gossip.is_meeting_time(until)

  @doing = :spying
  @until = until
}

pub fn Rabbit.start_whispering(edit self, trick: Trick, ground: Ground, until: Int) {
  require @is_free()
  proved require gossip.is_meeting_time(until)

  @doing = :whispering(trick, ground)
  @until = until
}

pub fn Rabbit.start_digging(edit self, secret: Secret, now: Int) {
  require @is_free()

  @secret = secret
  @doing = :digging
  @until = now + turn_seconds
}

pub fn Rabbit.get_caught(edit self, raid: Raid, now: Int) {
  @doing = :held(raid, now)
  @until = now + plea_seconds
  @has_stalled = false
}

pub fn Rabbit.stall(edit self) {
  proved require @doing is :held(_, _) and not @has_stalled

  @until += stall_seconds
  @has_stalled = true
}

pub fn Rabbit.land_home(edit self, throw: Throw, now: Int) {
  proved require now <= @until and @doing is :held(_, _)

  :held(raid, caught_at) = @doing else panic("only a rabbit that's held is thrown")
  @doing = :landed_home(throw, raid.haul, caught_at)
  @until = now + reaction_seconds
}

// Drops the haul, and sits out some turns. After a stall they may not fit in the minute that a
// capture can last, and then they're cut short.
pub fn Rabbit.lose_turns(edit self, turns: Int, now: Int) {
  proved require now <= @until
  proved require (@doing is :held(_, _) and turns <= 2)
    or (@doing is :landed_home(_, _, _) and turns == 1)

  // A turn is 10 seconds, unless the rabbit has stalled and its minute ends sooner.
  claim @until == now + 10 * turns
    or (@has_stalled
      and @caught_at() is some(at)
      and @until == at + 60
      and @until < now + 10 * turns)

  caught_at = @caught_at() else panic("the rabbit is a captive")
  @doing = :recovering(caught_at)
  @until = min(now + turns * turn_seconds, caught_at + max_capture_seconds)
}

pub fn Rabbit.come_home(edit self, carrots: Size) {
  @carrots += carrots
  @become_free()
}

pub fn Rabbit.become_free(edit self) { @doing = :nothing }
