// Whispering, and the rumours that foxes believe or see through.
import ../news { Post }
import ../plea { Plea }
import ../warren { Game, game_after_rumour, game_of_four, offers, text_for }

const shrug_rumour = `"They say that Hazel shrugged at the bog, and howled there."`

// Spies on the meeting at this time, and returns the lines that the spy hears.
fn Game.spy_on(edit self, time: Int, name: Str) -> List<Text> {
  expect @send_at(time - 1, name, "spy").ends_with("(1s).")
  @wait(name, 1).lines().map(line => "{line.trim()}")
}

test "a whisperer hides until the next meeting, where both foxes and a spy hear its rumour" {
  var game = game_of_four(), post = Post.new()
  expect game.send_at(5, "Hazel", "whisper shrug bog").ends_with("for Reynard and Tod (15s).")
  waiting = "You're waiting to whisper at the old oak (15s)."
  expect game.send("Hazel", each("raid manor", "spy", "whisper beg gorse")) == "Not now. {waiting}"
  expect game.send("Hazel", "look").starts_with(waiting)
  _ = game.send("Fiver", "spy")
  expect game.wait_until("Hazel", 19) == ""

  game.warren.tick(edit post)
  expect text_for(post, "Hazel") == "Reynard and Tod meet, and hear your rumour. You creep away."
  expect game.rabbit("Hazel").is_free() and game.in_the_know() == [:reynard, :tod]
  expect text_for(post, "Clover") == ""
  expect text_for(post, "Fiver") == """
    Reynard and Tod meet, and swap 1 new story.
      "They say that Hazel shrugged at the bog, and howled there."
    How much real fear they hear in each plea, out of 100:
      Reynard: beg 75, shrug 58, silence 50, boast 45
      Tod: beg 75, shrug 58, silence 50, boast 45
    They know nothing of you.
    You creep away.
    """
}

test "a trick that's spoiled during the wait starts no rumour, and can't be whispered again" {
  var game = game_of_four(), post = Post.new()
  _ = game.send_at(1, "Hazel", "whisper beg bog")
  _ = game.send("Fiver", "raid manor 10")
  _ = game.send_at(6, "Fiver", "beg briars")
  _ = game.send_at(10, "Fiver", "taunt")
  _ = game.send_at(19, "Clover", "spy")
  expect game.send("Clover", "whisper beg bog").starts_with("Not now.")
  game.warren.tick(edit post)
  expect text_for(post, "Hazel")
    == "Reynard and Tod meet, but begging is spoiled now, so you start no rumour. You creep away."
  expect text_for(post, "Clover").contains("swap 0 new stories.")

  _ = game.wait("Hazel", 1)
  before = copy game
  expect game.send("Hazel", "whisper beg bog")
    == "No fox would believe that while begging is spoiled. The foxes will forget in 289s."
  expect game == before
  expect game.send("Hazel", "whisper boast bog").ends_with("for Vesper and Rufus (19s).")
}

test "a rumour spreads to every fox, counts once with each, and is forgotten after five minutes" {
  var game = game_after_rumour()
  heard = game.spy_on(100, "Hazel")
  expect heard[0] == "Reynard and Rufus meet, and swap 0 new stories."
  expect heard[2..5] == [
    "Reynard: beg 75, shrug 58, silence 50, boast 45",
    "Rufus: shrug 81, silence 50, beg 45, boast 45",
    "They know that you howled in the bog.",
  ]
  expect game.spy_on(300, "Hazel")[2..4] == [
    "Reynard: beg 75, shrug 58, silence 50, boast 45",
    "Vesper: boast 75, shrug 58, silence 50, beg 45",
  ]
  expect game.spy_on(320, "Hazel")[2..5] == [
    "Tod: beg 75, silence 50, boast 45, shrug 45",
    "Rufus: shrug 75, silence 50, beg 45, boast 45",
    "They know nothing of you.",
  ]
}

test "a rumour gets even a silent rabbit home, but only from a fox who has heard it" {
  var game = game_after_rumour(), elsewhere = game_after_rumour()
  _ = game.send_at(21, "Hazel", "raid manor 10")
  _ = game.wait_until("Hazel", 26)
  expect game.odds("Hazel", "hush") == [0, 60, 0, 0, 0, 0]
  expect offers(game.send("Hazel", "hush")) == ["bolt", "howl"]

  _ = elsewhere.send_at(21, "Hazel", "raid abbey 10")
  _ = elsewhere.wait_until("Hazel", 26)
  expect elsewhere.odds("Hazel", "shrug bog") == [12, 0, 12, 12, 12, 12]
}

test "a rumour still counts once another rabbit has spoiled its trick" {
  var game = game_after_rumour()
  game.get_caught("Fiver", :rufus)
  _ = game.send("Fiver", "shrug briars")
  expect game.send("Fiver", "taunt").ends_with("will fall for shrugging.")
  game.get_caught("Hazel", :tod)
  expect game.odds("Hazel", each("hush", "shrug bog", "shrug gorse")) == [0, 60, 0, 0, 0, 0]
  expect game.send("Hazel", "shrug bog").contains("I know what makes you howl")
}

test "a rumour gets a rabbit home, and its bolt exposes it only to the foxes who hear of that" {
  var game = game_after_rumour()
  _ = game.send_at(21, "Hazel", "raid manor 10")
  _ = game.wait_until("Hazel", 26)
  said = Plea { shrug: :bog, beg: :scree }
  expect game.mind(:reynard).guess("Hazel", said, :bog) == 79
  expect game.mind(:reynard).guess("Hazel", said, :scree) == 75
  expect game.send("Hazel", "shrug bog beg scree").lines()[0]
    == `"I know what makes you howl," says Reynard, and flings you into the bog.`
  expect game.send_at(27, "Hazel", "bolt").ends_with("and have 10.")

  (spy, known) =
    each(("Fiver", "They know nothing of you."), ("Hazel", "They know that you bolted in the bog."))
  expect game.spy_on(60, spy) == [
    "Reynard and Vesper meet, and swap 2 new stories.",
    "{shrug_rumour} Neither believes it.",
    `"Hazel shrugged at the bog. Reynard threw it there, and it bolted."`,
    "How much real fear they hear in each plea, out of 100:",
    "Reynard: beg 75, silence 50, boast 45, shrug 33",
    "Vesper: boast 75, silence 50, beg 45, shrug 33",
    known,
    "You creep away.",
  ]

  _ = game.send_at(61, "Hazel", "raid cottage 10")
  _ = game.wait_until("Hazel", 66)
  expect game.odds("Hazel", "shrug bog") == [0, 60, 0, 0, 0, 0]
}

test "a limp exposes a rumour, whatever the rabbit pleaded, and a howl doesn't" {
  (ground, outcome, doubt, trusts) = each(
    ("scree", "limped", " Neither believes it.", "beg 75, silence 50"),
    ("gorse", "howled", "", "beg 81, silence 62"),
  )
  var game = game_of_four()
  _ = game.send_at(5, "Hazel", "whisper beg {ground}")
  _ = game.send_at(21, "Hazel", "surrender tod")
  _ = game.send_at(26, "Hazel", "hush")
  expect game.spy_on(80, "Fiver")[..5] == [
    "Tod and Rufus meet, and swap 2 new stories.",
    "\"They say that Hazel begged to be spared the {ground}, and howled there.\"{doubt}",
    "\"Hazel never mentioned the {ground}. Tod threw it there, and it {outcome}.\"",
    "How much real fear they hear in each plea, out of 100:",
    "Tod: {trusts}, boast 45, shrug 45",
  ]
}

test "a bolt from before a rumour doesn't expose it" {
  var game = game_of_four()
  _ = game.send_at(1, "Hazel", "raid manor 10")
  _ = game.send_at(6, "Hazel", "beg bog")
  _ = game.send_at(7, "Hazel", "bolt")
  _ = game.send_at(10, "Hazel", "whisper beg bog")
  expect game.spy_on(20, "Fiver")[..6] == [
    "Reynard and Tod meet, and swap 2 new stories.",
    `"Hazel begged to be spared the bog. Reynard threw it there, and it bolted."`,
    `"They say that Hazel begged to be spared the bog, and howled there."`,
    "How much real fear they hear in each plea, out of 100:",
    "Reynard: beg 65, silence 50, boast 45, shrug 45",
    "Tod: beg 65, silence 50, boast 45, shrug 45",
  ]
}

test "a bolt in the second of a meeting comes after its rumours, and after what a spy hears" {
  var game = game_after_rumour()
  _ = game.send("Hazel", "raid manor 10")
  _ = game.send_at(45, "Hazel", "shrug bog")
  _ = game.send("Clover", "whisper beg scree")
  expect game.spy_on(60, "Fiver")[..2]
    == ["Reynard and Vesper meet, and swap 2 new stories.", shrug_rumour]
  known = game.mind(:reynard).stories.values().sorted_by(story => story.id)
  expect known.map(story => "{story.at} {story.rabbit} {story.outcome.name}")
    == ["20 Hazel howled", "60 Clover howled", "60 Hazel bolted"]
}

test "a fox never believes an exposed rumour again, but does believe it whispered anew" {
  var game = game_after_rumour()
  _ = game.send("Hazel", "raid manor 10")
  _ = game.send_at(25, "Hazel", "shrug bog")
  _ = game.send("Hazel", "bolt")
  _ = game.send_at(40, "Hazel", "whisper shrug bog")
  for time in 40..=360 {
    _ = game.wait_until("Hazel", time)
    reynard = game.mind(:reynard)
    lies = reynard.stories.values().filter(story => story.is_rumour() and reynard.believes(story))
    expect lies.all(story => story.at == 60) and lies.size == if 60 <= time < 360 { 1 } else { 0 }
  }
}

test "a newcomer is warned of a name whose rumour has been seen through" {
  var game = game_after_rumour(), post = Post.new()
  _ = game.send_at(21, "Hazel", "raid manor 10")
  _ = game.send_at(26, "Hazel", "shrug bog")
  _ = game.send_at(27, "Hazel", "bolt")
  _ = game.wait_until("Hazel", 200)
  game.warren.leave("Hazel")
  expect game.warren.join(edit post, "Hazel")
  expect text_for(post, "Hazel").lines()[1].ends_with("until they forget it in 127s.")
  expect text_for(post, "Fiver") == ""
}
