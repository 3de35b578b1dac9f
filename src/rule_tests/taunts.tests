// When a rabbit may taunt, and what a taunt does.
import ../news { Post }
import ../warren { Game, game_after_taunt, game_of, offers, text_for }

// The rabbit alone is told that begging is spoiled, and the game stays just as it was.
fn Game.taunt_in_vain(edit self, name: Str, seconds_to_go: Int) {
  before = copy self
  var post = Post.new()
  @warren.play(edit post, name, :react(:taunt))
  expect text_for(post, name)
    == "Nobody can taunt while begging is spoiled. The foxes will forget in {seconds_to_go}s."
  expect post.letters.all(letter => letter.to == :player(name))
  expect self == before
}

test "a taunt doubles the haul, and spoils the trick for everyone for five minutes" {
  var game = game_of(["Hazel", "Fiver"])
  game.fool("Hazel", :reynard, "taunt")
  expect game.rabbit("Hazel").carrots == 20
  expect game.in_the_know() == [:reynard, :tod, :vesper, :rufus]
  expect game.send("Fiver", "look").ends_with("No fox will fall for begging.")

  is_forgotten = each(false, true)
  _ = game.wait("Fiver", if is_forgotten { 295 } else { 294 })
  game.get_caught("Fiver", :tod)
  expect game.odds("Fiver", "beg briars")[0] == if is_forgotten { 60 } else { 10 }
}

test "a taunt leaves the other tricks alone" {
  var game = game_after_taunt()
  game.get_caught("Fiver", :vesper)
  expect game.odds("Fiver", "beg bog boast briars") == [60, 0, 0, 0, 0, 0]
  expect game.send("Fiver", "beg bog boast briars").contains("into the briars")
  game.taunt_in_vain("Fiver", 295)
  expect game.send("Hazel", "look").ends_with("No fox will fall for begging.")
}

test "a rabbit that used no trick can't taunt" {
  var game = game_of(["Hazel"])
  game.fool("Hazel", :tod, "howl")
  _ = game.wait("Hazel", 10)
  game.get_caught("Hazel", :tod)
  told = game.send("Hazel", "hush")
  expect told.starts_with("\"I know what makes you howl,\" says Tod") and not told.contains("taunt")
  expect game.send("Hazel", "taunt").starts_with("You used no trick")
  expect game.send("Hazel", "bolt").ends_with("and have 10.")
}

test "a rabbit that isn't at home choosing is told so, even while a trick is spoiled" {
  var game = game_after_taunt()
  expect game.send("Fiver", "taunt") == "Not now. You're free to roam."
  game.get_caught("Fiver", :vesper)
  expect game.send("Fiver", "taunt").starts_with("Not now. Vesper is waiting")
}

test "while one trick is spoiled, a taunt about another is neither offered nor accepted" {
  var game = game_after_taunt()
  game.get_caught("Fiver", :vesper)
  told = game.send("Fiver", "boast briars")
  game.taunt_in_vain("Fiver", 295)
  expect offers(told) == ["bolt", "howl"]
  expect game.send("Fiver", "bolt").ends_with("You bring home 10 carrots, and have 10.")
  expect game.send("Fiver", "look").ends_with("No fox will fall for begging.")
}

test "a second taunt about the same trick is refused, and puts off neither clock" {
  var game = game_of(["Hazel", "Fiver"])
  game.get_caught("Hazel", :reynard)
  game.get_caught("Fiver", :tod)
  for name in ["Hazel", "Fiver"] {
    expect offers(game.send(name, "beg briars")) == ["bolt", "howl", "taunt"]
  }

  expect game.send("Hazel", "taunt").contains("You bring home 20 carrots")
  _ = game.wait("Fiver", 3)
  game.taunt_in_vain("Fiver", 297)
  expect game.wait("Fiver", 11) == ""
  expect game.wait("Fiver", 1).ends_with("You bring home 10 carrots, and have 10.")

  _ = game.wait("Hazel", 279)
  game.get_caught("Hazel", :reynard)
  expect game.odds("Hazel", "beg gorse") == [0, 12, 12, 12, 12, 12]
  _ = game.wait("Hazel", 1)
  expect game.odds("Hazel", "beg gorse") == [0, 0, 0, 0, 60, 0]
}

test "a taunt is accepted from the second when the spoiled trick is forgotten" {
  var game = game_after_taunt()
  _ = game.wait("Fiver", 290)
  game.get_caught("Fiver", :vesper)
  expect offers(game.send("Fiver", "boast briars")) == ["bolt", "howl"]
  _ = game.wait("Fiver", 4)
  game.taunt_in_vain("Fiver", 1)
  _ = game.wait("Fiver", 1)
  expect game.send("Fiver", "taunt").contains("You bring home 20 carrots")
  expect game.send("Hazel", "look").ends_with("No fox will fall for boasting.")
}
