// The helpers that the tests in src/rule_tests share. Each file there has one subject.
import ./command
import ./fox { Fox }
import ./mind { Roll, roll_sides }
import ./prose
import ./secret { Secret }

// A warren that a test plays by typing its players' lines, and can look inside.
pub data Game { warren: Warren }

// Every rabbit here is at home in the briars, and dreads the bog.
pub fn game_of(names: [Str]) -> Game {
  var game = Game { warren: Warren.new() }
  for name in names { game.add_rabbit(name, Secret { home: :briars, dread: :bog }) }
  game
}

// Hazel is at home in the bog here, and dreads the gorse. The other three are as usual.
pub fn game_of_four() -> Game {
  var game = game_of(["Holly", "Hazel", "Fiver", "Clover"])
  game.add_rabbit("Hazel", Secret { home: :bog, dread: :gorse })
  game
}

// It has run for a year and made a million stories, and each rabbit has a million carrots. The
// proof that a tick never panics lets off the functions that add to such numbers.
pub fn old_game_of(names: [Str]) -> Game {
  var game = game_of(names)
  game.warren.now = 365 * 24 * 60 * 60
  game.warren.skulk = skulk.after_stories(1_000_000)
  for _, edit each_rabbit in game.warren.rabbits { each_rabbit.come_home(1_000_000) }
  game
}

// Hazel has just spoiled begging, at 5, and Fiver has yet to move.
pub fn game_after_taunt() -> Game {
  var game = game_of(["Hazel", "Fiver"])
  game.fool("Hazel", :reynard, "taunt")
  game
}

// Of the four, Hazel has whispered `shrug bog`, and Reynard and Tod have just heard it, at 20.
pub fn game_after_rumour() -> Game {
  var game = game_of_four()
  _ = game.send_at(5, "Hazel", "whisper shrug bog")
  _ = game.wait_until("Hazel", 20)
  game
}

// Puts a rabbit in the game with this secret, in place of any other of that name.
pub fn Game.add_rabbit(edit self, name: Str, secret: Secret) {
  @warren.rabbits[name] = Rabbit.new(name, secret)
}

// Plays a line as this rabbit's player, and returns what that player is told.
pub fn Game.send(edit self, name: Str, line: Str) -> Text {
  var post = Post.new()
  :play(move) = command.parse(line) else panic("that isn't a move")
  @warren.play(edit post, name, move)
  text_for(post, name)
}

pub fn Game.send_at(edit self, time: Int, name: Str, line: Str) -> Text {
  _ = @wait_until(name, time)
  @send(name, line)
}

// Sends a plea, and has the fox break any tie with this roll.
pub fn Game.send_plea(edit self, name: Str, line: Str, roll: Roll) -> Text {
  Random.below.answer_next(roll)
  @send(name, line)
}

// Lets time pass, and returns what this rabbit's player is told meanwhile.
pub fn Game.wait(edit self, name: Str, seconds: Int) -> Text {
  var post = Post.new()
  for _ in 0..seconds { @warren.tick(edit post) }
  text_for(post, name)
}

pub fn Game.wait_until(edit self, name: Str, time: Int) -> Text {
  require time >= @warren.now

  @wait(name, time - @warren.now)
}

// A raid for ten carrots always ends in a capture.
pub fn Game.get_caught(edit self, name: Str, fox: Fox) {
  _ = @send(name, "raid {fox.name} 10")
  expect @wait(name, 5).starts_with("SNAP! {fox.title} has you")
}

// Begs its way home with ten carrots, and then reacts.
pub fn Game.fool(edit self, name: Str, fox: Fox, reaction: Str) {
  @get_caught(name, fox)
  expect @send(name, "beg briars").contains("Home sweet home!")
  _ = @send(name, reaction)
}

pub fn Game.rabbit(self, name: Str) -> read Rabbit { @warren.rabbits[name] }

pub fn Game.homes(self) -> List<Ground> {
  @warren.rabbits.map((_, each_rabbit) => each_rabbit.secret.home)
}

pub fn Game.mind(self, fox: Fox) -> read mind.Mind { @warren.skulk.mind(fox) }

pub fn Game.story_count(self) -> Int { @warren.skulk.story_count }

// Who knows of the latest story.
pub fn Game.in_the_know(self) -> List<Fox> {
  Fox.all.filter(fox => @mind(fox).stories.has(@story_count() - 1))
}

// How many of the fox's rolls would land this captive in each ground, from the briars on.
pub fn Game.odds(self, name: Str, line: Str) -> List<Int> {
  replies = List.filled_by(roll_sides, roll => {
    var game = copy self
    game.send_plea(name, line, roll)
  })

  Ground.all.map(ground => replies.count(told => told.contains("you into the {ground.name}.")))
}

pub fn text_for(post: Post, name: Str) -> Text {
  post.letters
    .filter(letter => letter.to == :player(name) or letter.to == :everyone)
    .map(letter => prose.of_news(letter.news))
    .join("\n")
}

// The reactions that a rabbit is offered as it lands at home.
pub fn offers(told: Str) -> List<Text> {
  choices = told.cut_text("to choose:\n").1 else panic("the rabbit didn't land at home")
  choices.lines().map(line => "{line.trim().cut(' ').0}")
}
