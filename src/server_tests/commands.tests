// What a player can type, and the replies that it gets, even to a mistake.
import server/scenarios { wait }
import ../main { join, receive, send, send_and_wait, with_server }

with scenarios

test "commands can be typed as sentences, but a name can't" {
  with_server(() => {
    expect send("a", "Hazel!").contains("A name is 1 to 16 letters")
    home = join("a", "Hazel")
    for haul in [".5", "1.5", "11 carrots", "carrots"] {
      expect send("a", "raid manor {haul}") == "You can carry 1 to 10 carrots.\n"
    }

    expect send("a", "...").starts_with("You're free to roam.")
    expect send_and_wait("a", "Raid the manor, 10 carrots.", 5s).contains("SNAP!")
    expect send("a", "Anywhere but the {home}!").contains("Home sweet home!")
    expect send("a", "Bolt!!").contains("You bring home 10 carrots")
  })
}

test "a captive is told what's wrong with a line, and can still plead" {
  with_server(() => {
    home = join("a", "Hazel")
    expect send_and_wait("a", "raid manor 10", 5s).contains("SNAP!")
    for (line, reply) in [
      ("raid moon", "Which garden? There's manor, cottage, abbey, mill."),
      ("beg moon", "Which ground? There's briars, bog, nettles, scree, gorse, thistles."),
      ("beg", "Follow beg, boast or shrug with one ground, as in: beg bog boast gorse"),
      ("beg bog boast bog", "A plea can use each trick once, and mention each ground once."),
    ] {
      expect send("a", line) == "{reply}\n"
    }

    expect send("a", "beg {home}\nbolt").ends_with("You bring home 10 carrots, and have 10.\n")
  })
}

test "a bad whisper costs nothing, and a player who leaves takes its rumour with it" {
  with_server(() => {
    for name in ["Hazel", "Fiver", "Holly"] { _ = join(name, name) }
    expect send("Hazel", "help").contains("whisper TRICK GROUND")
    for rest in ["", " bog", " hush bog", " beg moon", " beg bog boast gorse"] {
      expect send("Hazel", "whisper{rest}").ends_with("as in: whisper shrug bog\n")
    }

    expect send("Hazel", "look").starts_with("You're free to roam.")
    expect send("Hazel", "Whisper, boast about the bog!").contains("wait for Reynard and Tod")
    _ = send("Fiver", "whisper boast gorse")
    expect send("Holly", "whisper boast scree\nquit").contains("wait for Reynard and Tod")
    _ = join("newcomer", "Holly")
    expect send_and_wait("newcomer", "spy", 20s).ends_with("""
      Reynard and Tod meet, and swap 2 new stories.
        "They say that Fiver boasted about the gorse, and howled there."
        "They say that Hazel boasted about the bog, and howled there."
      How much real fear they hear in each plea, out of 100:
        Reynard: beg 75, boast 67, silence 50, shrug 45
        Tod: beg 75, boast 67, silence 50, shrug 45
      They know nothing of you.
      You creep away.

      """)
  })
}

test "a stall with another word is refused, and doesn't use up the real one" {
  with_server(() => {
    _ = join("a", "Hazel")
    expect send("a", "help").contains("get 15 more seconds to plead")
    _ = send("a", "raid manor 10")
    expect receive("a", 5s).contains("Type stall")
    wait(1s)
    for line in ["stall 10", "stall reynard"] {
      expect send("a", line).starts_with("Rabbits can't do that.")
    }

    expect send("a", "look").contains("shrug (29s).")
    wait(1s)
    expect send("a", "Stall!").ends_with("You now have 43s to plead.\n")
    wait(1s)
    expect send("a", "dig") == "Not now. Reynard is waiting for you to beg, boast or shrug (42s).\n"
  })
}

test "who lists the rabbits by their carrots, and a tie by the alphabet" {
  with_server(() => {
    homes = ["Hazel", "Fiver", "Clover"].map(name => join(name, name))
    _ = send_and_wait("Hazel", "raid manor 10", 5s)
    _ = send("Hazel", "beg {homes[0]}\nbolt")
    expect send("Hazel", "who").lines()
      == ["Hazel            10 carrots", "Clover           0 carrots", "Fiver            0 carrots"]
  })
}

test "look shows a rabbit on its way to surrender" {
  with_server(() => {
    _ = join("a", "Hazel")
    expect send("a", "surrender tod\nlook").lines()[1]
      == "You're strolling up to Tod (5s). You have 0 carrots."
  })
}
