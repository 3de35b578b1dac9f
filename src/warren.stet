// The whole game. Its rules never wait, and they post news for the players in place of sending it.
import ./command { Move }
import ./ground { Ground }
import ./news { Post, Score, View }
import ./rabbit { Rabbit }
import ./secret
import ./turn

pub type Warren {
  pub readonly now: Int = 0,  // in seconds since the game began
  rabbits: Map<Text, Rabbit> = Map(),
}

pub fn Warren.new() -> Warren { Warren {} }

// Returns false if the name is taken.
pub fn Warren.join(edit self, edit post: Post, name: Str) -> Bool {
  if @rabbits.has(name) { return false }
  dealt = secret.deal(@homes())
  @rabbits[name] = Rabbit.new(name, dealt)
  post.tell(name, :welcomed(name, dealt))
  true
}

pub fn Warren.leave(edit self, name: Str) { @rabbits.swap_remove(name) }

pub fn Warren.play(edit self, edit post: Post, name: Str, move: Move) {
  require @rabbits.has(name)

  match move {
    :look => post.tell(name, :looked(View { rabbit: @rabbits[name], now: @now }))
    :who => post.tell(name, :scores(@scores()))
    :raid(plan) => turn.raid(edit @rabbits[name], edit post, plan, @now)
  }
}

// Lets one second pass.
pub fn Warren.tick(edit self, edit post: Post) {
  claim @now == old @now + 1

  @now += 1
  for _, edit rabbit in @rabbits { turn.pass_time(edit rabbit, edit post, @now) }
}

fn Warren.homes(self) -> List<Ground> { @rabbits.map((_, rabbit) => rabbit.secret.home) }

fn Warren.scores(self) -> List<Score> {
  var scores = @rabbits.map((name, rabbit) => Score { name, carrots: rabbit.carrots })
  scores.sort_by(score => (-score.carrots, score.name[..]))
  scores
}
