// Which player is told what, and when.
import server/scenarios { wait, write_bytes }
import ../main { join, receive, secret_in, send, send_and_wait, with_server }

with scenarios

test "news comes without being asked for" {
  with_server(() => {
    _ = send("a", "Hazel")
    expect send("a", "raid mill 10").starts_with("You creep into the mill garden")
    wait(2s)
    expect receive("a") == ""
    wait(2s)
    expect receive("a").starts_with("SNAP! Rufus ")
  })
}

test "news doesn't wait for a line that's half typed, or spoil it" {
  with_server(() => {
    home = join("a", "Hazel")
    _ = write_bytes("a", "raid manor 10\nbeg ", 1s)
    wait(5s)
    expect receive("a").starts_with("SNAP!")
    expect send("a", home).contains("Home sweet home!")
  })
}

test "the secret that a player is told, on joining, digging or looking, is the true one" {
  with_server(() => {
    var told = send("a", "Hazel")
    if each(false, true) { told = send_and_wait("a", "dig", 10s) }
    (home, dread) = secret_in(told)
    expect secret_in(send("a", "look")) == (home, dread)
    _ = send_and_wait("a", "surrender vesper", 5s)
    expect send("a", "boast {home}\nbolt").contains("Home sweet home!")
    _ = send_and_wait("a", "surrender rufus", 5s)
    expect send("a", "shrug {dread}").contains("Not here! You howl")
  })
}

test "a bystander hears nothing of another's game, short of a taunt" {
  with_server(() => {
    _ = join("b", "Fiver")
    (home, dread) = secret_in(send("a", "Hazel"))
    rough = ["bog", "gorse", "scree"].filter(ground => ground != home and ground != dread)[0]
    for (line, time, news) in [
      ("look", 0s, "You're at home"),
      ("who", 0s, "Fiver"),
      ("bolt", 0s, "Not now."),
      ("surrender rufus", 5s, "SNAP!"),
      ("stall", 0s, "You hem and haw"),
      ("stall", 0s, "You've stalled already."),
      ("shrug ROUGH", 10s, "You limp"),
      ("raid manor 10", 5s, "SNAP!"),
      ("beg HOME\nhowl", 10s, "You howl and thrash"),
      ("raid manor 10", 5s, "SNAP!"),
      ("hush\ntaunt", 0s, "You used no trick"),
      ("bolt", 0s, "You bolt"),
      ("surrender vesper", 5s, "SNAP!"),
      ("boast DREAD", 20s, "Not here!"),
      ("spy", 20s, "You creep away."),
      ("whisper beg HOME", 20s, "hear your rumour"),
      ("dig", 10s, "The new burrow is ready."),
    ] {
      typed = line.replace("HOME", home).replace("DREAD", dread).replace("ROUGH", rough)
      expect send_and_wait("a", typed, time).contains(news)
    }

    expect receive("b") == ""
  })
}

test "the whole warren hears of a taunt, and nobody hears another's secret" {
  with_server(() => {
    home = join("a", "Hazel")
    expect join("b", "Fiver") != home
    _ = send("a", "raid manor 10")
    wait(5s)
    expect send("a", "beg {home}").contains("Home sweet home!")
    expect send("a", "taunt").contains("You bring home 20 carrots")
    expect receive("b") == """
      ** Hazel has taunted Reynard, who is telling every fox in the county.
      ** For 5 minutes, none of them will fall for begging.

      """
  })
}

test "a taunt with empty paws pays nothing, and still spoils the trick" {
  with_server(() => {
    home = join("a", "Hazel")
    _ = send_and_wait("a", "surrender tod", 5s)
    _ = send("a", "beg {home}")
    expect send("a", "taunt").contains("You bring home 0 carrots, and have 0.")
    expect send("a", "look").ends_with("No fox will fall for begging.\n")
  })
}

test "a fox remarks on the trick that he has fallen for" {
  with_server(() => {
    captives = [
      ("Hazel", "Tod", "beg", "Anywhere but there? Then there it is,"),
      ("Fiver", "Vesper", "boast", "Brave words. I can see your whiskers trembling,"),
      ("Clover", "Rufus", "shrug", "Nobody cares as little as that,"),
    ]
    homes = captives.map(((name, _, _, _)) => join(name, name))
    for i, (name, fox, trick, remark) in captives {
      _ = send_and_wait(name, "surrender {fox}", 5s)
      told = send(name, "{trick} {homes[i]}")
      expect told.lines()[0] == "\"{remark}\" says {fox}, and flings you into the {homes[i]}."
      expect told.contains("Home sweet home!")
    }
  })
}

test "a spy hears just the last five of a meeting's new stories" {
  with_server(() => {
    for name in ["Gus", "Fay", "Eve", "Dot", "Cal", "Bea", "Abe"] {
      _ = send(name, "{name}\nwhisper beg bog")
    }

    _ = send("Hazel", "Hazel\nspy")
    expect receive("Hazel", 20s).lines() == [
      "Reynard and Tod meet, and swap 7 new stories.",
      `  "They say that Cal begged to be spared the bog, and howled there."`,
      `  "They say that Dot begged to be spared the bog, and howled there."`,
      `  "They say that Eve begged to be spared the bog, and howled there."`,
      `  "They say that Fay begged to be spared the bog, and howled there."`,
      `  "They say that Gus begged to be spared the bog, and howled there."`,
      "How much real fear they hear in each plea, out of 100:",
      "  Reynard: beg 92, silence 50, boast 45, shrug 45",
      "  Tod: beg 92, silence 50, boast 45, shrug 45",
      "They know nothing of you.",
      "You creep away.",
    ]
  })
}
