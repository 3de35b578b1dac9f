// One player's rabbit, and what it's doing. Times are in seconds since the game began.
import ./fox { Fox }
import ./secret { Secret }

pub const raid_seconds = 5
pub const max_haul = 10

pub type Haul = Int where 0 <= it <= max_haul
pub data Raid { fox: Fox, haul: Haul }

pub type Doing = nothing | raiding(Raid)

pub type Rabbit {
  pub readonly name: Text,
  pub readonly secret: Secret,
  pub readonly carrots: Int = 0,  // brought safely home
  pub readonly doing: Doing = :nothing,
  pub readonly until: Int = 0,  // when what it's doing ends by itself
}
  claim every method { @carrots >= old @carrots }

pub fn Rabbit.new(name: Str, secret: Secret) -> Rabbit { Rabbit { name, secret } }

pub fn Rabbit.is_free(self) -> Bool { @doing is :nothing }

pub fn Rabbit.is_due(self, now: Int) -> Bool { not @is_free() and now >= @until }

pub fn Rabbit.start_raid(edit self, raid: Raid, now: Int) {
  require @is_free()

  @doing = :raiding(raid)
  @until = now + raid_seconds
}

pub fn Rabbit.come_home(edit self, haul: Haul) {
  @carrots += haul
  @doing = :nothing
}
