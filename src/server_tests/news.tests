// Which player is told what, and when.
import server/scenarios { wait, write_bytes }
import ../main { join, receive, secret_in, send, send_and_wait, with_server }

with scenarios

test "news comes without being asked for" {
  with_server(() => {
    _ = send("a", "Hazel")
    expect send("a", "raid mill 10").starts_with("You creep into the mill garden")
    wait(2s)
    expect receive("a") == ""
    wait(2s)
    expect receive("a").starts_with("SNAP! Rufus ")
  })
}

test "news doesn't wait for a line that's half typed, or spoil it" {
  with_server(() => {
    home = join("a", "Hazel")
    _ = write_bytes("a", "raid manor 10\nbeg ", 1s)
    wait(5s)
    expect receive("a").starts_with("SNAP!")
    expect send("a", home).contains("Home sweet home!")
  })
}

test "the secret that a player is told, on joining, digging or looking, is the true one" {
  with_server(() => {
    var told = send("a", "Hazel")
    if each(false, true) { told = send_and_wait("a", "dig", 10s) }
    (home, dread) = secret_in(told)
    expect secret_in(send("a", "look")) == (home, dread)
    _ = send_and_wait("a", "surrender vesper", 5s)
    expect send("a", "boast {home}\nbolt").contains("Home sweet home!")
    _ = send_and_wait("a", "surrender rufus", 5s)
    expect send("a", "shrug {dread}").contains("Not here! You howl")
  })
}

test "a bystander hears nothing of another's game, short of a taunt" {
  with_server(() => {
    _ = join("b", "Fiver")
    (home, dread) = secret_in(send("a", "Hazel"))
    rough = ["bog", "gorse", "scree"].filter(ground => ground != home and ground != dread)[0]
    for (line, time, news) in [
      ("look", 0s, "You're at home"),
      ("who", 0s, "Fiver"),
      ("bolt", 0s, "Not now."),
      ("surrender rufus", 5s, "SNAP!"),
      ("stall", 0s, "You hem and haw"),
      ("stall", 0s, "You've stalled already."),
      ("shrug ROUGH", 10s, "You limp"),
      ("raid manor 10", 5s, "SNAP!"),
      ("beg HOME\nhowl", 10s, "You howl and thrash"),
      ("raid manor 10", 5s, "SNAP!"),
      ("hush\ntaunt", 0s, "You used no trick"),
      ("bolt", 0s, "You bolt"),
      ("surrender vesper", 5s, "SNAP!"),
      ("boast DREAD", 20s, "Not here!"),
      ("spy", 20s, "You creep away."),
      ("whisper beg HOME", 20s, "hear your rumour"),
      ("dig", 10s, "The new burrow is ready."),
    ] {
      typed = line.replace("HOME", home).replace("DREAD", dread).replace("ROUGH", rough)
      expect send_and_wait("a", typed, time).contains(news)
    }

    expect receive("b") == ""
  })
}

test "the whole warren hears of a taunt, and nobody hears another's secret" {
  with_server(() => {
    home = join("a", "Hazel")
    expect join("b", "Fiver") != home
    _ = send("a", "raid manor 10")
    wait(5s)
    expect send("a", "beg {home}").contains("Home sweet home!")
    expect send("a", "taunt").contains("You bring home 20 carrots")
    expect receive("b") == """
      ** Hazel has taunted Reynard, who is telling every fox in the county.
      ** For 5 minutes, none of them will fall for begging.

      """
  })
}
