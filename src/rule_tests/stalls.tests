// Stalling for more time to plead.
import ../ground { Ground }
import ../news { Post }
import ../plea { Plea }
import ../warren { Game, game_after_rumour, game_after_taunt, game_of_four }

// Hazel raided the manor at 1, and has just been caught at 6.
fn game_after_capture() -> Game {
  var game = game_of_four()
  _ = game.send_at(1, "Hazel", "raid manor 10")
  expect game.wait_until("Hazel", 6).ends_with("Type stall, once, for 15s more.")
  game
}

test "a stall adds 15 seconds, in which the rabbit can still plead its way home" {
  var game = game_after_capture()
  expect game.send_at(30, "Hazel", "stall")
    == "You hem and haw, and Reynard waits. You now have 21s to plead."
  expect game.wait_until("Hazel", 38) == ""
  expect game.send("Hazel", "look")
    .starts_with("Reynard is waiting for you to beg, boast or shrug (13s).")
  expect game.send_at(39, "Hazel", "beg bog").contains("Home sweet home!")
  expect game.send_at(40, "Hazel", "bolt").ends_with("You bring home 10 carrots, and have 10.")
}

test "a rabbit can stall once in each capture, and a second try costs nothing" {
  var game = game_after_capture()
  expect game.send("Hazel", "stall").ends_with("You now have 45s to plead.")
  _ = game.wait_until("Hazel", 20)
  before = copy game
  expect game.send("Hazel", "stall") == "You've stalled already. You have 31s left to plead."
  expect game == before
  expect game.send_at(21, "Hazel", "beg scree").contains("You limp off")
  expect game.wait_until("Hazel", 30) == ""
  expect game.wait_until("Hazel", 31).ends_with("You're back in play.")

  _ = game.send_at(32, "Hazel", "raid manor 10")
  expect game.wait_until("Hazel", 37).starts_with("SNAP!")
  expect game.send_at(38, "Hazel", "stall").ends_with("You now have 44s to plead.")
}

test "a rabbit that stalls at the last second keeps silent 15 seconds later than it would have" {
  var game = game_of_four()
  _ = game.send_at(5, "Hazel", "whisper beg scree")
  _ = game.send_at(21, "Hazel", "surrender tod")
  expect game.wait_until("Hazel", 26).starts_with("SNAP!")
  (stalls, thrown_at, back_at) = each((true, 71, 81), (false, 56, 66))
  if stalls {
    expect game.send_at(55, "Hazel", "stall").ends_with("You now have 16s to plead.")
  }

  expect game.wait_until("Hazel", thrown_at - 1) == ""
  expect game.wait("Hazel", 1).contains("Tod, and flings you into the scree.\nOuch. You limp off")
  expect game.wait_until("Hazel", back_at - 1) == ""
  expect game.wait("Hazel", 1).ends_with("You're back in play.")
}

test "a rabbit that isn't waiting to be thrown can't stall, whether or not it has" {
  (is_caught, line, doing) = each(
    (false, "look", "You're free to roam."),
    (false, "raid manor", "You're raiding the manor garden (5s)."),
    (false, "spy", "You're hiding at the old oak (20s)."),
    (false, "whisper beg bog", "You're waiting to whisper at the old oak (20s)."),
    (false, "dig", "You're digging a new burrow (10s)."),
    (true, "beg bog", "Reynard is watching to see what you do (15s)."),
    (true, "beg scree", "You're lying low (10s)."),
  )
  var game = if is_caught { game_after_capture() } else { game_of_four() }
  if is_caught and each(false, true) { _ = game.send("Hazel", "stall") }
  _ = game.send("Hazel", line)
  before = copy game
  expect game.send("Hazel", "stall") == "Not now. {doing}"
  expect game == before
}

test "after a stall, lying low is cut short only where it would outlast the minute" {
  // The times are in seconds since the capture.
  (pleads_at, line, howls_at, seconds) = each(
    (44, "beg scree", none, 10),
    (40, "beg gorse", none, 20),
    (41, "beg gorse", none, 19),
    (44, "beg gorse", none, 16),
    (44, "beg bog", some(50), 10),
    (44, "beg bog", some(51), 9),
    (44, "beg bog", some(58), 2),
  )
  var game = game_after_capture()
  _ = game.send("Hazel", "stall")
  var told = game.send_at(6 + pleads_at, "Hazel", line)
  if howls_at is some(at) { told = game.send_at(6 + at, "Hazel", "howl") }
  expect told.contains("({seconds}s).")
  expect game.wait("Hazel", seconds - 1) == ""
  expect game.wait("Hazel", 1).ends_with("You're back in play.")
  expect game.warren.now <= 6 + 60
}

test "a fox goes by a rumour that reaches him during a stall" {
  var game = game_after_rumour()
  _ = game.send_at(21, "Hazel", "raid abbey 10")
  expect game.send_at(30, "Hazel", "stall").ends_with("You now have 41s to plead.")
  said = Plea { shrug: :bog }
  _ = game.wait_until("Hazel", 59)
  expect Ground.all.map(ground => game.mind(:vesper).guess("Hazel", said, ground))
    == [50, 45, 50, 50, 50, 50]
  expect game.odds("Hazel", "shrug bog") == [12, 0, 12, 12, 12, 12]

  _ = game.wait_until("Hazel", 60)
  expect game.mind(:vesper).guess("Hazel", said, :bog) == 79
  expect game.send("Hazel", "shrug bog").lines()[0]
    == `"I know what makes you howl," says Vesper, and flings you into the bog.`
  expect game.send_at(61, "Hazel", "bolt").ends_with("and have 10.")
}

test "a trick counts again if the fox forgets its spoiling during a stall" {
  var game = game_after_taunt()
  _ = game.send_at(260, "Fiver", "raid cottage 10")
  expect game.send_at(294, "Fiver", "stall").ends_with("You now have 16s to plead.")
  _ = game.wait_until("Fiver", 304)
  expect game.odds("Fiver", "beg briars") == [10, 10, 10, 10, 10, 10]
  _ = game.wait("Fiver", 1)
  expect game.odds("Fiver", "beg briars") == [60, 0, 0, 0, 0, 0]
}

test "a stall makes no story, and no other player is told of it" {
  var game = game_after_capture(), post = Post.new()
  _ = game.wait_until("Hazel", 10)
  game.warren.play(edit post, "Hazel", :stall)
  expect post.letters.map(letter => letter.to) == [:player("Hazel")]
  _ = game.send_at(11, "Fiver", "spy")
  var same_game = copy game
  expect same_game.wait_until("Clover", 20) == ""
  expect game.wait_until("Fiver", 20) == """
    Reynard and Tod meet, and swap 0 new stories.
    How much real fear they hear in each plea, out of 100:
      Reynard: beg 75, silence 50, boast 45, shrug 45
      Tod: beg 75, silence 50, boast 45, shrug 45
    They know nothing of you.
    You creep away.
    """
}
