// One player's rabbit.
import ./secret { Secret }

pub type Rabbit { pub readonly secret: Secret, pub readonly carrots: Int = 0 }

pub fn Rabbit.new(secret: Secret) -> Rabbit { Rabbit { secret } }
