// What a fox makes of a plea whose trick a taunt has spoiled.
import ../fox { Fox }
import ../mind { roll_sides }
import ../warren { game_after_taunt, game_of }

test "a spoiled trick leaves all six grounds tied, and gives nothing to taunt about" {
  var game = game_after_taunt()
  game.get_caught("Fiver", :tod)
  expect game.odds("Fiver", "beg briars") == [10, 10, 10, 10, 10, 10]

  told = game.send_plea("Fiver", "beg briars", 0)
  expect told.contains("\"I'll make up my own mind,\" says Tod, and flings you into the briars.")
  expect told.contains("\n  bolt ") and told.contains("\n  howl ") and not told.contains("taunt")
  before = copy game
  expect game.send("Fiver", "taunt").starts_with("You used no trick")
  expect game == before
  expect game.send("Fiver", "bolt").ends_with("You bring home 10 carrots, and have 10.")
}

test "a spoiled trick doesn't spare a rabbit the ground where the fox saw it howl" {
  var game = game_after_taunt()
  game.get_caught("Fiver", :vesper)
  expect game.send("Fiver", "boast bog").contains("You howl")
  _ = game.wait("Fiver", 20)
  game.get_caught("Fiver", :vesper)
  expect game.odds("Fiver", "beg bog") == [0, 60, 0, 0, 0, 0]
  expect game.send("Fiver", "beg bog").lines()[..2] == [
    "Vesper has heard it all before, and pays no heed to your begging.",
    "\"I know what makes you howl,\" says Vesper, and flings you into the bog.",
  ]

  // That howl counts toward Vesper's trust in silence.
  _ = game.wait("Fiver", 20)
  expect game.send("Fiver", "spy").ends_with("to wait for Reynard and Vesper (5s).")
  expect game.wait("Fiver", 5).contains("Vesper: boast 81, silence 62, shrug 45, beg 0\n")
}

test "a player hears which trick went unheeded, and the game goes on as if it were unsaid" {
  (taunted, line, without, unheeded) = each(
    (Fox.reynard, "beg briars", "hush", "begging"),
    (Fox.rufus, "shrug bog", "hush", "shrugging"),
    (Fox.reynard, "beg gorse boast briars", "boast briars", "begging"),
    (Fox.vesper, "shrug briars boast scree beg bog", "shrug briars beg bog", "boasting"),
  )
  var game = game_of(["Hazel", "Fiver"])
  game.get_caught("Fiver", taunted)
  _ = game.send("Fiver", "{taunted.hunch.name} briars")
  expect game.send("Fiver", "taunt").ends_with("none of them will fall for {unheeded}.")
  fox = each(Fox.all)
  game.get_caught("Fiver", fox)
  for roll in 0..roll_sides {
    var tricked = copy game, plain = copy game
    told = tricked.send_plea("Fiver", line, roll)
    expect told.lines()[0]
      == "{fox.title} has heard it all before, and pays no heed to your {unheeded}."
    expect not told.contains("mention")
    expect not plain.send_plea("Fiver", without, roll).contains("heed")
    expect tricked == plain
  }
}

test "a trick counts if it's no longer spoiled when the fox chooses" {
  var game = game_after_taunt()
  _ = game.wait("Fiver", 290)
  game.get_caught("Fiver", :tod)
  _ = game.wait("Fiver", 4)
  expect game.odds("Fiver", "beg briars") == [10, 10, 10, 10, 10, 10]
  _ = game.wait("Fiver", 1)
  expect game.odds("Fiver", "beg briars") == [60, 0, 0, 0, 0, 0]
  _ = game.send("Fiver", "beg briars")
  expect game.send("Fiver", "taunt").contains("You bring home 20 carrots")
}
