// Raids, and their odds of ending in a capture.
import ../warren { game_of, old_game_of }

test "a raid takes five seconds, in which the rabbit can't start another" {
  var game = game_of(["Hazel", "Fiver"])
  expect game.send("Hazel", "raid mill 3") == "You creep into the mill garden for 3 carrots..."
  expect game.wait("Hazel", 4) == ""
  expect game.send("Hazel", "raid abbey") == "Not now. You're raiding the mill garden (1s)."
  expect game.wait("Hazel", 1).contains("Rufus")
}

test "about 65 in 100 raids for three carrots are caught, and the rest bring them home" {
  var escapes = 0
  for _ in 0..1000 {
    var game = game_of(["Hazel", "Fiver"])
    _ = game.send("Hazel", "raid mill 3")
    told = game.wait("Hazel", 5)
    if told.starts_with("SNAP!") { continue }
    escapes += 1
    expect told == "Rufus never sees you. You bring home 3 carrots, and have 3."
    expect game.send("Fiver", "who") == "Hazel            3 carrots\nFiver            0 carrots"
  }

  expect 270 < escapes < 430
}

test "a raid is caught 50 times in 100, and 5 more for each carrot" {
  haul = each(1..=10)
  var captures = 0
  for dice in 0..20 {
    var game = game_of(["Hazel"])
    _ = game.send("Hazel", "raid mill {haul}")
    Random.below.answer_next(dice)
    is_caught = game.wait("Hazel", 5).starts_with("SNAP!")
    expect game.rabbit("Hazel").carrots == if is_caught { 0 } else { haul }
    if is_caught { captures += 1 }
  }

  expect Random.below.calls.all(call => call.args.n == 20)
  expect captures * 5 == 50 + 5 * haul
}

test "a rabbit that surrenders is always caught, and its honest plea earns trust for all" {
  var game = game_of(["Hazel"])
  expect game.send("Hazel", "surrender tod") == "You stroll up to Tod with empty paws..."
  expect game.wait("Hazel", 5).starts_with("SNAP! Tod")
  expect game.send("Hazel", "beg bog").contains("You howl, and lose two turns (20s).")
  expect game.mind(:tod).trust(:beg) == 81
}

test "after a year, a rabbit with a million carrots gets away with one more" {
  var game = old_game_of(["Hazel"])
  _ = game.send("Hazel", "raid mill 1")
  Random.below.answer_next(19)
  expect game.wait("Hazel", 5).ends_with("You bring home 1 carrot, and have 1000001.")
}
