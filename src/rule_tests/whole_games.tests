// Random games, which the model in src/onlooker.tests follows move by move.
import random
import ../command { Move, Reaction }
import ../fox { Fox }
import ../ground { Ground }
import ../news { Post }
import ../onlooker { Onlooked, Onlooker }
import ../plea { Manner, Plea }
import ../prose
import ../rabbit { Raid }
import ../secret { Secret }
import ../story { Outcome }
import ../warren { Game, game_of, old_game_of }

type Player = hazel | fiver | clover

type Step =
  | play(Player, Move)
  | get_caught(Player, Fox)
  | beg_for_home(Player, then: Reaction)
  | rejoin(Player)
  | pass(seconds: u8)

// A game, and an onlooker who has followed all of its news.
data Watched { game: Game, onlooker: Onlooker }

fn Watched.new(is_old: Bool) -> Watched {
  names = Player.all.map(player => player.name)
  game = if is_old { old_game_of(names) } else { game_of(names) }
  var onlooker = Onlooker { now: game.warren.now, missed_stories: game.story_count() }
  for name in names {
    joined = game.rabbit(name)
    onlooker.players[name] = Onlooked { secret: joined.secret, carrots: joined.carrots }
  }

  Watched { game, onlooker }
}

// Each fox knows just what the onlooker expects, and a secret is told only to its own rabbit.
fn Watched.compare(self, post: Post) {
  for fox in Fox.all {
    expect @game.mind(fox).stories.values().sorted_by(story => story.id) == @onlooker.known_to(fox)
  }

  for name, player in @onlooker.players {
    expect @game.rabbit(name).carrots == player.carrots
    expect @game.rabbit(name).caught_at() == player.capture?.at
  }

  for letter in post.letters {
    expect prose.of_news(letter.news) != ""
    if letter.news is :welcomed(_, told, _) | :moved_in(told) {
      expect letter.to is :player(name) and @game.rabbit(name).secret == told
    }
  }
}

fn Watched.play(edit self, player: Player, move: Move) {
  var post = Post.new()
  @game.warren.play(edit post, player.name, move)
  if move is :whisper(trick, ground) { @onlooker.read_whisper(post, player.name, trick, ground) }
  if move is :stall { @onlooker.read_stall(post, player.name) }
  @onlooker.read(post, if move is :plead(said) { said } else { Plea {} })
  @compare(post)
}

fn Watched.pass(edit self, seconds: Int) {
  for _ in 0..seconds {
    var post = Post.new()
    @game.warren.tick(edit post)
    @onlooker.read_tick(post)
    @compare(post)
  }
}

fn Watched.take_step(edit self, step: Step) {
  match step {
    :play(player, move) => @play(player, move)
    :get_caught(player, fox) => {
      @play(player, :raid(Raid { fox, haul: 10 }))
      @pass(5)
    }
    :beg_for_home(player, reaction) => {
      @play(player, :plead(Plea { beg: @game.rabbit(player.name).secret.home }))
      @play(player, :react(reaction))
    }
    :rejoin(player) => {
      var post = Post.new()
      @game.warren.leave(player.name)
      expect @game.warren.join(edit post, player.name)
      @onlooker.read(post, Plea {})
      @compare(post)
    }
    :pass(seconds) => @pass(seconds)
  }
}

test "in any game, captives hear of their release, and the foxes know just what they should" (
  steps: List<Step>,
) {
  var watched = Watched.new(is_old: each(false, true))
  for step in steps { watched.take_step(step) }
  watched.pass(65)
  expect Player.all.all(player => watched.game.rabbit(player.name).is_free())
}

// Generated games are short, and seldom build up a reputation or outlast a fox's memory. This plays
// six games of an hour, three new and three old, with the steps that `choose` picks for one random
// player after another. It shows the game to `observe` after each step.
fn play_for_an_hour(
  choose: fn(Player, Secret, edit random.Rng) -> Step,
  observe: fn(Watched),
) -> Onlooker {
  var watched = Watched.new(is_old: each(false, true)), rng = random.new(each(1, 2, 3))
  end = watched.game.warren.now + 3600
  while watched.game.warren.now < end {
    player = Player.all[rng.below(3)]
    watched.take_step(choose(player, watched.game.rabbit(player.name).secret, edit rng))
    observe(watched)
  }

  watched.onlooker
}

fn busy_step(player: Player, secret: Secret, edit rng: random.Rng) -> Step {
  home = secret.home
  other = Ground.all[(Int(home) + 1 + rng.below(5)) % 6]
  match rng.below(60) {
    0 => :rejoin(player)
    1 => :play(player, :dig)
    2 => :play(player, :spy)
    3 => :pass(35)
    4..=19 => :get_caught(player, Fox.all[rng.below(4)])
    20..=24 => :play(player, :raid(Raid { fox: :tod, haul: rng.below(11) }))
    25..=34 => :beg_for_home(player, Reaction.all[rng.below(3)])
    35..=42 => :play(player, :plead(Plea { boast: home, shrug: other }))
    43..=50 => :play(player, :plead(Plea { beg: other, shrug: home }))
    else => :play(player, :react(Reaction.all[rng.below(3)]))
  }
}

test "the onlooker agrees with an hour of busy play" {
  followed = play_for_an_hour(busy_step, _ => {})
  for outcome in Outcome.all { expect followed.outcomes.count(seen => seen == outcome) >= 3 }
}

fn whispering_step(player: Player, secret: Secret, edit rng: random.Rng) -> Step {
  trick = Manner.all[rng.below(3)]
  match rng.below(60) {
    0 => :rejoin(player)
    1 => :play(player, :dig)
    2..=3 => :pass(15)
    4..=11 => :play(player, :spy)
    12..=17 => :play(player, :whisper(trick, secret.home))
    18..=21 => :play(player, :whisper(trick, Ground.all[rng.below(6)]))
    22..=39 => :get_caught(player, Fox.all[rng.below(4)])
    40..=49 => :beg_for_home(player, Reaction.all[rng.below(3)])
    50..=55 => :play(player, :plead(Plea { shrug: secret.home }))
    else => :play(player, :react(Reaction.all[rng.below(3)]))
  }
}

test "the onlooker agrees with an hour of rumours, some believed and some seen through" {
  var exposed = Set<Int>()
  followed = play_for_an_hour(whispering_step, watched => {
    tod = watched.game.mind(:tod)
    for id, story in tod.stories {
      if not tod.believes(story) { exposed.add(id) }
    }
  })

  expect 10 <= exposed.size <= followed.rumours - 10
}

fn stalling_step(player: Player, secret: Secret, edit rng: random.Rng) -> Step {
  match rng.below(60) {
    0 => :rejoin(player)
    1 => :play(player, :dig)
    2..=3 => :play(player, :spy)
    4..=6 => :play(player, :whisper(:beg, secret.home))
    7..=22 => :get_caught(player, Fox.all[rng.below(4)])
    23..=42 => :play(player, :stall)
    43..=46 => :play(player, :plead(Plea { beg: secret.home }))
    47..=48 => :play(player, :plead(Plea { beg: secret.dread }))
    49..=53 => :play(player, :react(:howl))
    54 => :play(player, :react(:taunt))
    else => :pass(7)
  }
}

test "the onlooker agrees with an hour of stalling, in which some captures last the whole minute" {
  var full_minutes = Set<(Text, Int)>()
  _ = play_for_an_hour(stalling_step, watched => {
    for name, followed in watched.onlooker.players {
      if followed.capture is some(capture) and capture.stage_ends == capture.at + 60 {
        full_minutes.add((name, capture.at))
      }
    }
  })

  expect full_minutes.size >= 10
}
