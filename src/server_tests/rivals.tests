// Players who act at the same time, or come back as somebody else.
import tasks
import server/scenarios { checkpoint, wait }
import ../main { join, receive, send, send_and_wait, with_server }

with scenarios

test "of rabbits who bolt from one fox at once, each is remembered once" {
  with_server(() => {
    names = ["Hazel", "Fiver", "Clover"]
    homes = names.map(name => join(name, name))
    simulate(only: [], () => {
      _ = tasks.map_index(3, i => send(names[i], "raid manor 10"))
      wait(5s)
      _ = tasks.map_index(3, i => send(names[i], "beg {homes[i]}"))
      _ = tasks.map_index(3, i => send(names[i], "bolt\nbolt"))
    })

    _ = send("Hazel", "spy")
    wait(15s)
    heard = receive("Hazel")
    expect heard.contains("swap 3 new stories") and heard.contains("shrug 45, beg 37")
    expect send("Fiver", "who").count(" 10 carrots") == 3
  })
}

test "of rabbits who taunt at once, about different tricks, just one spoils its own" {
  with_server(() => {
    names = ["Hazel", "Fiver", "Clover"]
    gardens = ["manor", "abbey", "mill"]
    tricks = [("beg", "begging"), ("boast", "boasting"), ("shrug", "shrugging")]
    homes = names.map(name => join(name, name))
    replies = simulate(only: [], () => {
      _ = tasks.map_index(3, i => send(names[i], "raid {gardens[i]} 10"))
      wait(5s)
      _ = tasks.map_index(3, i => send(names[i], "{tricks[i].0} {homes[i]}"))
      tasks.map_index(3, i => send(names[i], "taunt"))
    })

    first = replies.find_where(reply => reply.contains("Born and bred")) else panic("none taunted")
    spoiled = tricks[first].1
    expect replies.count(reply => reply.contains("Nobody can taunt while {spoiled} is")) == 2
    expect replies.all(reply => reply.count("has taunted") == 1)
    expect send("Hazel", "look").ends_with("No fox will fall for {spoiled}.\n")
    expect send("Hazel", "who").count(" 0 carrots") == 2
  })
}

test "a player can't spoil a second trick by coming back under another name" {
  with_server(() => {
    first_home = join("a", "Hazel")
    _ = send_and_wait("a", "raid manor 10", 5s)
    expect send("a", "beg {first_home}\ntaunt\nquit").contains("You bring home 20 carrots")

    home = join("b", "Holly")
    _ = send_and_wait("b", "surrender vesper", 5s)
    expect send("b", "boast {home}").contains("Home sweet home!")
    expect send("b", "taunt").starts_with("Nobody can taunt while begging is spoiled.")
    expect send("b", "howl").starts_with("You howl and thrash, and lose a turn (10s).")
    expect receive("b", 10s).contains("You're back in play.")
  })
}

test "rabbits who whisper at once start one rumour each, in the order of their names" {
  with_server(() => {
    names = ["Hazel", "alfie", "ALF"]
    for name in names { _ = join(name, name) }
    _ = send("spy", "Fiver\nspy")
    simulate(only: [], () => {
      _ = tasks.map_index(3, i => send(names[i], "whisper beg bog\nwhisper beg bog"))
    })

    wait(20s)
    heard = receive("spy")
    expect heard.contains("swap 3 new stories") and heard.contains("Tod: beg 87")
    expect heard.lines()[1..4].map(line => line.words().list()[3]) == ["Alf", "Alfie", "Hazel"]
    for name in names {
      expect receive(name) == "Reynard and Tod meet, and hear your rumour. You creep away.\n"
    }
  })
}

test "captives who stall twice at once get one stall each, and are back at the minute" {
  with_server(() => {
    names = ["Hazel", "Fiver", "Clover"]
    homes = names.map(name => join(name, name))
    for name in names { _ = send(name, "raid manor 10") }
    for name in names { expect receive(name, 5s).contains("SNAP!") }
    caught = checkpoint()
    replies = simulate(only: [], () => tasks.map_index(3, i => send(names[i], "stall\nstall")))
    for reply in replies {
      expect reply.lines() is [accepted, refused]
        and accepted.starts_with("You hem and haw")
        and refused.starts_with("You've stalled already.")
    }

    wait(40s)
    for i, name in names {
      expect send(name, "beg {homes[i]}").contains("Home sweet home!")
    }

    wait(13s)
    for name in names { expect send(name, "howl").contains("You howl and thrash") }
    for name in names { expect receive(name, 15s).contains("You're back in play.") }

    expect 59_900 < checkpoint().at - caught.at < 60_100
  })
}
