// The homes that rabbits are dealt, and digging a new one.
import ../news { Post }
import ../warren { game_of }

test "as rabbits join and dig, each has a ground to itself while there are enough" {
  var game = game_of([]), post = Post.new()
  names = ["Hazel", "Fiver", "Clover", "Bigwig", "Pipkin"]
  for name in names { expect game.warren.join(edit post, name) }

  for _ in 0..10 {
    for name in names {
      _ = game.send(name, "dig")
      expect Set.of(game.homes()).size == 5
    }

    _ = game.wait("Hazel", 10)
  }

  expect game.warren.join(edit post, "Holly")
  expect Set.of(game.homes()).size == 6
}

test "digging takes a turn, and moves the rabbit without the foxes' knowing" {
  var game = game_of(["Hazel"])
  game.fool("Hazel", :reynard, "bolt")
  _ = game.send("Hazel", "dig")
  expect game.wait("Hazel", 9) == ""
  expect game.send("Hazel", "dig") == "Not now. You're digging a new burrow (1s)."
  expect game.wait("Hazel", 1).starts_with("The new burrow is ready.")

  home = game.rabbit("Hazel").secret.home
  expect home != :briars
  game.get_caught("Hazel", :reynard)
  expect game.send("Hazel", "beg {home.name}").contains("Home sweet home!")
}

test "a rabbit that digs no longer dreads the ground where the fox saw it howl" {
  for _ in 0..100 {
    var game = game_of(["Hazel"])
    game.get_caught("Hazel", :tod)
    expect game.send("Hazel", "beg bog").ends_with("It may be time to dig.")
    _ = game.wait("Hazel", 20)
    _ = game.send("Hazel", "dig")
    _ = game.wait("Hazel", 10)
    game.get_caught("Hazel", :tod)
    told = game.send("Hazel", "hush")
    expect told.contains("flings you into the bog.") and not told.contains("lose two turns")
  }
}
