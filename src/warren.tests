import random
import ./command
import ./fox { Fox }
import ./mind { Roll, roll_sides }
import ./onlooker { Onlooked, Onlooker }
import ./prose
import ./rabbit
import ./secret { Secret }
import ./story { Outcome }

// A warren that a test plays by typing its players' lines, and can look inside.
pub data Game { warren: Warren }

// Every rabbit here is at home in the briars, and dreads the bog.
pub fn game_of(names: [Str]) -> Game {
  var game = Game { warren: Warren.new() }
  for name in names { game.add_rabbit(name, Secret { home: :briars, dread: :bog }) }
  game
}

// Hazel is at home in the bog here, and dreads the gorse. The other three are as usual.
pub fn game_of_four() -> Game {
  var game = game_of(["Holly", "Hazel", "Fiver", "Clover"])
  game.add_rabbit("Hazel", Secret { home: :bog, dread: :gorse })
  game
}

// It has run for a year and had a million incidents, and each rabbit has a million carrots. The
// proof that a tick never panics lets off the functions that add to such numbers.
pub fn old_game_of(names: [Str]) -> Game {
  var game = game_of(names)
  game.warren.now = 365 * 24 * 60 * 60
  game.warren.skulk = skulk.after_incidents(1_000_000)
  for _, edit each_rabbit in game.warren.rabbits { each_rabbit.come_home(1_000_000) }
  game
}

// Hazel has just spoiled begging, at 5, and Fiver has yet to move.
pub fn game_after_taunt() -> Game {
  var game = game_of(["Hazel", "Fiver"])
  game.fool("Hazel", :reynard, "taunt")
  game
}

// Of the four, Hazel has whispered `shrug bog`, and Reynard and Tod have just heard it, at 20.
pub fn game_after_rumour() -> Game {
  var game = game_of_four()
  _ = game.send_at(5, "Hazel", "whisper shrug bog")
  _ = game.wait_until("Hazel", 20)
  game
}

// Puts a rabbit in the game with this secret, in place of any other of that name.
pub fn Game.add_rabbit(edit self, name: Str, secret: Secret) {
  @warren.rabbits[name] = Rabbit.new(name, secret)
}

// Plays a line as this rabbit's player, and returns what that player is told.
pub fn Game.send(edit self, name: Str, line: Str) -> Text {
  var post = Post.new()
  :play(move) = command.parse(line) else panic("that isn't a move")
  @warren.play(edit post, name, move)
  text_for(post, name)
}

pub fn Game.send_at(edit self, time: Int, name: Str, line: Str) -> Text {
  _ = @wait_until(name, time)
  @send(name, line)
}

// Sends a plea, and has the fox break any tie with this roll.
pub fn Game.send_plea(edit self, name: Str, line: Str, roll: Roll) -> Text {
  Random.below.answer_next(roll)
  @send(name, line)
}

// Lets time pass, and returns what this rabbit's player is told meanwhile.
pub fn Game.wait(edit self, name: Str, seconds: Int) -> Text {
  var post = Post.new()
  for _ in 0..seconds { @warren.tick(edit post) }
  text_for(post, name)
}

pub fn Game.wait_until(edit self, name: Str, time: Int) -> Text {
  require time >= @warren.now

  @wait(name, time - @warren.now)
}

// A raid for ten carrots always ends in a capture.
pub fn Game.get_caught(edit self, name: Str, fox: Fox) {
  _ = @send(name, "raid {fox.name} 10")
  expect @wait(name, 5).starts_with("SNAP! {fox.title} has you")
}

// Begs its way home with ten carrots, and then reacts.
pub fn Game.fool(edit self, name: Str, fox: Fox, reaction: Str) {
  @get_caught(name, fox)
  expect @send(name, "beg briars").contains("Home sweet home!")
  _ = @send(name, reaction)
}

pub fn Game.rabbit(self, name: Str) -> read Rabbit { @warren.rabbits[name] }

pub fn Game.homes(self) -> List<Ground> {
  @warren.rabbits.map((_, each_rabbit) => each_rabbit.secret.home)
}

pub fn Game.mind(self, fox: Fox) -> read mind.Mind { @warren.skulk.mind(fox) }

pub fn Game.incidents(self) -> Int { @warren.skulk.incidents }

// Who knows of the latest incident.
pub fn Game.in_the_know(self) -> List<Fox> {
  Fox.all.filter(fox => @mind(fox).stories.has(@incidents() - 1))
}

// How many of the fox's rolls would land this captive in each ground, from the briars on.
pub fn Game.odds(self, name: Str, line: Str) -> List<Int> {
  replies = List.filled_by(roll_sides, roll => {
    var game = copy self
    game.send_plea(name, line, roll)
  })

  Ground.all.map(ground => replies.count(told => told.contains("you into the {ground.name}.")))
}

pub fn text_for(post: Post, name: Str) -> Text {
  post.letters
    .filter(letter => letter.to == :player(name) or letter.to == :everyone)
    .map(letter => prose.of_news(letter.news))
    .join("\n")
}

// The reactions that a rabbit is offered as it lands at home.
pub fn offers(told: Str) -> List<Text> {
  choices = told.cut_text("to choose:\n").1 else panic("the rabbit didn't land at home")
  choices.lines().map(line => "{line.trim().cut(' ').0}")
}

type Player = hazel | fiver | clover

type Step =
  | play(Player, Move)
  | get_caught(Player, Fox)
  | beg_for_home(Player, then: command.Reaction)
  | rejoin(Player)
  | pass(seconds: u8)

// A game, and an onlooker who has followed all of its news.
data Watched { game: Game, onlooker: Onlooker }

fn Watched.new(is_old: Bool) -> Watched {
  names = Player.all.map(player => player.name)
  game = if is_old { old_game_of(names) } else { game_of(names) }
  var onlooker = Onlooker { now: game.warren.now, missed_incidents: game.incidents() }
  for name in names {
    joined = game.rabbit(name)
    onlooker.players[name] = Onlooked { secret: joined.secret, carrots: joined.carrots }
  }

  Watched { game, onlooker }
}

// Each fox knows just what the onlooker expects, and a secret is told only to its own rabbit.
fn Watched.compare(self, post: Post) {
  for fox in Fox.all {
    expect @game.mind(fox).stories.values().sorted_by(story => story.id) == @onlooker.known_to(fox)
  }

  for name, player in @onlooker.players {
    expect @game.rabbit(name).carrots == player.carrots
    expect @game.rabbit(name).caught_at() == player.capture?.at
  }

  for letter in post.letters {
    expect prose.of_news(letter.news) != ""
    if letter.news is :welcomed(_, told, _) | :moved_in(told) {
      expect letter.to is :player(name) and @game.rabbit(name).secret == told
    }
  }
}

fn Watched.play(edit self, player: Player, move: Move) {
  var post = Post.new()
  @game.warren.play(edit post, player.name, move)
  if move is :whisper(trick, ground) { @onlooker.read_whisper(post, player.name, trick, ground) }
  if move is :stall { @onlooker.read_stall(post, player.name) }
  @onlooker.read(post, if move is :plead(said) { said } else { plea.Plea {} })
  @compare(post)
}

fn Watched.pass(edit self, seconds: Int) {
  for _ in 0..seconds {
    var post = Post.new()
    @game.warren.tick(edit post)
    @onlooker.read_tick(post)
    @compare(post)
  }
}

fn Watched.take_step(edit self, step: Step) {
  match step {
    :play(player, move) => @play(player, move)
    :get_caught(player, fox) => {
      @play(player, :raid(rabbit.Raid { fox, haul: 10 }))
      @pass(5)
    }
    :beg_for_home(player, reaction) => {
      @play(player, :plead(plea.Plea { beg: @game.rabbit(player.name).secret.home }))
      @play(player, :react(reaction))
    }
    :rejoin(player) => {
      var post = Post.new()
      @game.warren.leave(player.name)
      expect @game.warren.join(edit post, player.name)
      @onlooker.read(post, plea.Plea {})
      @compare(post)
    }
    :pass(seconds) => @pass(seconds)
  }
}

test "in any game, captives hear of their release, and the foxes know just what they should" (
  steps: List<Step>,
) {
  var watched = Watched.new(is_old: each(false, true))
  for step in steps { watched.take_step(step) }
  watched.pass(65)
  expect Player.all.all(player => watched.game.rabbit(player.name).is_free())
}

// Generated games are short, and seldom build up a reputation or outlast a fox's memory. This plays
// six games of an hour, three new and three old, with the steps that `choose` picks for one random
// player after another. It shows the game to `observe` after each step.
fn play_for_an_hour(
  choose: fn(Player, Secret, edit random.Rng) -> Step,
  observe: fn(Watched),
) -> Onlooker {
  var watched = Watched.new(is_old: each(false, true)), rng = random.new(each(1, 2, 3))
  end = watched.game.warren.now + 3600
  while watched.game.warren.now < end {
    player = Player.all[rng.below(3)]
    watched.take_step(choose(player, watched.game.rabbit(player.name).secret, edit rng))
    observe(watched)
  }

  watched.onlooker
}

fn busy_step(player: Player, secret: Secret, edit rng: random.Rng) -> Step {
  home = secret.home
  other = Ground.all[(Int(home) + 1 + rng.below(5)) % 6]
  match rng.below(60) {
    0 => :rejoin(player)
    1 => :play(player, :dig)
    2 => :play(player, :spy)
    3 => :pass(35)
    4..=19 => :get_caught(player, Fox.all[rng.below(4)])
    20..=24 => :play(player, :raid(rabbit.Raid { fox: :tod, haul: rng.below(11) }))
    25..=34 => :beg_for_home(player, command.Reaction.all[rng.below(3)])
    35..=42 => :play(player, :plead(plea.Plea { boast: home, shrug: other }))
    43..=50 => :play(player, :plead(plea.Plea { beg: other, shrug: home }))
    else => :play(player, :react(command.Reaction.all[rng.below(3)]))
  }
}

test "the onlooker agrees with an hour of busy play" {
  followed = play_for_an_hour(busy_step, _ => {})
  for outcome in Outcome.all { expect followed.outcomes.count(seen => seen == outcome) >= 3 }
}

fn whispering_step(player: Player, secret: Secret, edit rng: random.Rng) -> Step {
  trick = Manner.all[rng.below(3)]
  match rng.below(60) {
    0 => :rejoin(player)
    1 => :play(player, :dig)
    2..=3 => :pass(15)
    4..=11 => :play(player, :spy)
    12..=17 => :play(player, :whisper(trick, secret.home))
    18..=21 => :play(player, :whisper(trick, Ground.all[rng.below(6)]))
    22..=39 => :get_caught(player, Fox.all[rng.below(4)])
    40..=49 => :beg_for_home(player, command.Reaction.all[rng.below(3)])
    50..=55 => :play(player, :plead(plea.Plea { shrug: secret.home }))
    else => :play(player, :react(command.Reaction.all[rng.below(3)]))
  }
}

test "the onlooker agrees with an hour of rumours, some believed and some seen through" {
  var exposed = Set<Int>()
  followed = play_for_an_hour(whispering_step, watched => {
    tod = watched.game.mind(:tod)
    for id, story in tod.stories {
      if not tod.believes(story) { exposed.add(id) }
    }
  })

  expect 10 <= exposed.size <= followed.rumours - 10
}

fn stalling_step(player: Player, secret: Secret, edit rng: random.Rng) -> Step {
  match rng.below(60) {
    0 => :rejoin(player)
    1 => :play(player, :dig)
    2..=3 => :play(player, :spy)
    4..=6 => :play(player, :whisper(:beg, secret.home))
    7..=22 => :get_caught(player, Fox.all[rng.below(4)])
    23..=42 => :play(player, :stall)
    43..=46 => :play(player, :plead(plea.Plea { beg: secret.home }))
    47..=48 => :play(player, :plead(plea.Plea { beg: secret.dread }))
    49..=53 => :play(player, :react(:howl))
    54 => :play(player, :react(:taunt))
    else => :pass(7)
  }
}

test "the onlooker agrees with an hour of stalling, in which some captures last the whole minute" {
  var full_minutes = Set<(Text, Int)>()
  _ = play_for_an_hour(stalling_step, watched => {
    for name, followed in watched.onlooker.players {
      if followed.capture is some(capture) and capture.stage_ends == capture.at + 60 {
        full_minutes.add((name, capture.at))
      }
    }
  })

  expect full_minutes.size >= 10
}
