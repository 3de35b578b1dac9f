// A capture, from the plea to being back in play.
import ../ground { Ground }
import ../secret { Secret }
import ../warren { game_of, old_game_of }

test "a fox throws a rabbit to the same place, whatever its secret" (
  secret: Secret,
  trick: Ground,
) {
  var game = game_of(["Fiver"])
  game.fool("Fiver", :tod, "bolt")
  game.add_rabbit("Hazel", secret)
  game.get_caught("Hazel", :tod)
  expect game.send("Hazel", "beg {trick.name}").contains("flings you into the {trick.name}.")
}

test "a rabbit that never pleads is thrown as if it had kept silent" {
  var game = game_of(["Hazel"])
  game.get_caught("Hazel", :tod)
  expect game.wait("Hazel", 29) == ""
  expect game.wait("Hazel", 1).contains("took care not to mention")
}

test "a rabbit that's thrown home keeps its haul, but not twice from one fox" {
  var game = game_of(["Hazel"])
  game.get_caught("Hazel", :reynard)
  expect game.send("Hazel", "beg briars").contains("flings you into the briars.")
  expect game.send("Hazel", "bolt").ends_with("You bring home 10 carrots, and have 10.")
  expect game.rabbit("Hazel").carrots == 10

  game.get_caught("Hazel", :reynard)
  expect not game.send("Hazel", "beg briars").contains("briars")
  expect game.rabbit("Hazel").carrots == 10
}

test "a rabbit that lands at home and does nothing bolts" {
  var game = game_of(["Hazel"])
  game.get_caught("Hazel", :tod)
  expect game.send("Hazel", each("bolt", "howl")).starts_with("Not now.")
  _ = game.send("Hazel", "beg briars")
  expect game.wait("Hazel", 14) == ""
  expect game.wait("Hazel", 1).ends_with("You bring home 10 carrots, and have 10.")
}

test "rough ground costs the haul and a turn, and dreaded ground two turns" {
  (plea, landing, seconds) = each(
    ("beg gorse", "You limp off, dropping 10 carrots, and lose a turn (10s).", 10),
    ("beg bog", "You howl, dropping 10 carrots, and lose two turns (20s).", 20),
  )
  var game = game_of(["Hazel"])
  game.get_caught("Hazel", :tod)
  expect game.send("Hazel", plea).contains(landing)
  expect game.wait("Hazel", seconds - 1) == ""
  expect game.send("Hazel", each("raid mill", "beg briars")) == "Not now. You're lying low (1s)."
  expect game.wait("Hazel", 1).ends_with("You're back in play.")
  expect game.rabbit("Hazel").carrots == 0
}

test "a fake howl costs the haul and a turn, and fools the same fox twice more" {
  var game = game_of(["Hazel"])
  game.fool("Hazel", :reynard, "howl")
  expect game.wait("Hazel", 9) == ""
  expect game.wait("Hazel", 1).ends_with("You're back in play.")
  expect game.rabbit("Hazel").carrots == 0

  for _ in 0..2 { game.fool("Hazel", :reynard, "bolt") }
  game.get_caught("Hazel", :reynard)
  expect not game.send("Hazel", "beg briars").contains("briars")
  expect game.rabbit("Hazel").carrots == 20
}

test "a fox can't tell a fake howl from a real one" {
  var faker = game_of(["Hazel"]), sufferer = game_of([])
  sufferer.add_rabbit("Hazel", Secret { home: :bog, dread: :briars })
  faker.fool("Hazel", :tod, "howl")
  sufferer.get_caught("Hazel", :tod)
  _ = sufferer.send("Hazel", "beg briars")
  expect faker.mind(:tod).stories == sufferer.mind(:tod).stories
}

test "a rabbit that dawdles at every stage is still back within a minute" {
  var game = game_of(["Hazel"])
  game.get_caught("Hazel", :tod)
  _ = game.wait("Hazel", 29)
  _ = game.send("Hazel", "beg briars")
  _ = game.wait("Hazel", 14)
  _ = game.send("Hazel", "howl")
  expect game.wait("Hazel", 10).ends_with("You're back in play.")
}

test "after a year, a captive that never pleads is back on time, whether or not it stalls" {
  (stalls, thrown_after, seconds_in_dread) = each((false, 30, 20), (true, 45, 15))
  (roll, landing, seconds, release) = each(
    (0, "Home sweet home!", 15, "You bring home 10 carrots, and have 1000010."),
    (1, "Not here! You howl", seconds_in_dread, "You're back in play."),
    (2, "You limp off", 10, "You're back in play."),
  )
  var game = old_game_of(["Hazel"])
  game.get_caught("Hazel", :tod)
  if stalls { _ = game.send("Hazel", "stall") }
  expect game.wait("Hazel", thrown_after - 1) == ""
  Random.below.answer_next(roll)
  expect game.wait("Hazel", 1).contains(landing)
  expect game.wait("Hazel", seconds - 1) == ""
  expect game.wait("Hazel", 1).ends_with(release)
  expect game.rabbit("Hazel").is_free() and game.story_count() == 1_000_001
}

test "a captive that leaves makes no story, and costs another neither carrots nor time" {
  var game = game_of(["Hazel", "Fiver"])
  game.fool("Fiver", :tod, "bolt")
  game.get_caught("Fiver", :rufus)
  game.get_caught("Hazel", :reynard)
  expect game.send("Hazel", "beg briars").contains("Home sweet home!")
  game.warren.leave("Hazel")
  expect game.send("Fiver", "who") == "Fiver            10 carrots"
  expect game.wait("Fiver", 24) == ""
  expect game.story_count() == 1
  expect game.wait("Fiver", 1).contains("says Rufus, and flings you")
}
