// How stories spread among the foxes, and what a spy hears of them.
import ../fox { Fox }
import ../news { Post }
import ../warren { game_of, old_game_of, text_for }

test "a story spreads only at meetings, counts once, and is forgotten by all at once" {
  var game = each(game_of(["Hazel"]), old_game_of(["Hazel"]))
  game.fool("Hazel", :reynard, "bolt")
  _ = game.wait("Hazel", 14)
  expect game.in_the_know() == [:reynard]
  _ = game.wait("Hazel", 1)
  expect game.in_the_know() == [:reynard, :tod]
  _ = game.wait("Hazel", 60)
  expect game.in_the_know() == [:reynard, :tod, :vesper, :rufus]

  // It has now gone around the rota twice. Once, it takes 75 to 225 / 4, and 45 to 135 / 4.
  _ = game.wait("Hazel", 224)
  expect Fox.all.map(fox => game.mind(fox).trust(:beg)) == [56, 56, 33, 33]
  _ = game.wait("Hazel", 1)
  expect game.in_the_know() == []
}

test "a fox that hasn't heard falls for the trick, and one that has doesn't" {
  var game = game_of(["Hazel"])
  game.fool("Hazel", :reynard, "bolt")
  has_heard = each(false, true)
  if has_heard { _ = game.wait("Hazel", 15) }
  game.get_caught("Hazel", :tod)
  expect game.send("Hazel", "beg briars").contains("into the briars") == not has_heard
}

test "two incidents that look alike both count" {
  var game = game_of(["Hazel"])
  for _ in 0..2 {
    game.get_caught("Hazel", :reynard)
    _ = game.send("Hazel", "beg bog")
    _ = game.wait("Hazel", 20)
  }

  expect game.mind(:reynard).trust(:beg) == (3 * 75 + 2 * 100) / 5
}

test "a spy hears the stories, the foxes' opinions and its own reputation, and others don't" {
  var game = game_of(["Hazel", "Fiver"])
  game.fool("Hazel", :reynard, "bolt")
  expect game.send("Hazel", "spy").ends_with("to wait for Reynard and Tod (15s).")
  expect game.send("Hazel", "raid mill").starts_with("Not now.")
  var same_game = copy game
  expect same_game.wait("Fiver", 15) == ""
  expect game.wait("Hazel", 15) == """
    Reynard and Tod meet, and swap 1 new story.
      "Hazel begged to be spared the briars. Reynard threw it there, and it bolted."
    How much real fear they hear in each plea, out of 100:
      Reynard: beg 56, silence 50, boast 45, shrug 45
      Tod: beg 56, silence 50, boast 45, shrug 45
    They know that you bolted in the briars.
    You creep away.
    """

  _ = game.send("Fiver", "spy")
  expect game.wait("Fiver", 20).contains("They know nothing of you.")
}

test "a player can follow a trick from a fox's hunch to his gossip, and to its spoiling" {
  (fox, trick, hint, retold, spoiled) = each(
    (Fox.reynard, "beg", "hear a rabbit beg", "begged to be spared", "begging"),
    (Fox.vesper, "boast", "boasters are cowards", "boasted about", "boasting"),
    (Fox.rufus, "shrug", "a calm rabbit", "shrugged at", "shrugging"),
  )
  var game = game_of(["Hazel", "Fiver"]), post = Post.new()
  if fox != :reynard { _ = game.wait("Hazel", 20) }
  _ = game.send("Hazel", "surrender {fox.name}")
  expect game.wait("Hazel", 5).contains(hint)
  _ = game.send("Hazel", "{trick} briars")

  var taunted = copy game
  taunted.warren.play(edit post, "Hazel", :react(:taunt))
  expect text_for(post, "Fiver") == """
    ** Hazel has taunted {fox.title}, who is telling every fox in the county.
    ** For 5 minutes, none of them will fall for {spoiled}.
    """

  _ = game.send("Hazel", "bolt")
  pair = if fox == :reynard { "Reynard and Tod" } else { "Vesper and Rufus" }
  expect game.send("Fiver", "look").ends_with("\n{pair} meet at the old oak in 15s.")
  _ = game.send("Fiver", "spy")
  expect game.wait("Fiver", 15).lines()[..2] == [
    "{pair} meet, and swap 1 new story.",
    "  \"Hazel {retold} the briars. {fox.title} threw it there, and it bolted.\"",
  ]
}
