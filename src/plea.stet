// What a captured rabbit says about the places where it could be thrown.
import ./ground { Ground }

// How a rabbit spoke of one ground. The first three are its tricks.
pub type Manner = beg | boast | shrug | silence
pub type Trick = Manner where it != :silence

// Each trick can be used on one ground, so at least three grounds go unmentioned.
pub data Plea { beg: Ground? = none, boast: Ground? = none, shrug: Ground? = none }

pub fn Plea.manner(self, ground: Ground) -> Manner {
  // A ground is put down to a trick only if that trick named it, and to silence only if none did.
  claim match result {
    :beg => @beg == ground
    :boast => @boast == ground
    :shrug => @shrug == ground
    :silence => @beg != ground and @boast != ground and @shrug != ground
  }

  if @beg == ground { return :beg }
  if @boast == ground { return :boast }
  if @shrug == ground { :shrug } else { :silence }
}

pub fn Plea.uses(self, manner: Manner) -> Bool {
  Ground.all.any(ground => @manner(ground) == manner)
}
