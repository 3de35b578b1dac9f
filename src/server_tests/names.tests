// Giving a name, and the warning about a name's past.
import tasks
import server/scenarios { close, wait, write_bytes }
import ../main { join, receive, send, send_and_wait, wait_until, warning, warning_in, with_server }

with scenarios

test "a player gives a name, and is told a secret" {
  with_server(() => {
    expect receive("a").ends_with("What's your name, rabbit?\n")
    expect send("a", "r2d2").starts_with("A name is 1 to 16 letters")
    expect send("a", "help").ends_with("What's your name, rabbit?\n")
    expect send("a", "hazel\r").starts_with("Welcome, Hazel. You're at home in the ")
    expect send("a", "fly").starts_with("Rabbits can't do that.")
    expect send("a", "who") == "Hazel            0 carrots\n"
  })
}

test "a name can be a garden's, but not a fox's, and quit leaves without one" {
  with_server(() => {
    _ = receive("a")
    expect send("a", "Reynard")
      == "A name is 1 to 16 letters, from a to z, and not a fox's. Try another.\n"
    goodbye = write_bytes("a", "QUIT\n", 1s)
    expect goodbye.bytes().utf8_lossy() == "You slip away under the hedge.\n"
    expect goodbye.is_closed()
    expect send("b", "manor").contains("Welcome, Manor.")
  })
}

test "of players who ask for one name at once, just one gets it" {
  with_server(() => {
    replies = simulate(only: [], () => tasks.map_index(3, i => send("client-{i}", "Hazel")))
    expect replies.count(reply => reply.contains("Welcome")) == 1
    expect replies.count(reply => reply.contains("has that name")) == 2
  })
}

test "a name is free again however its player leaves" {
  with_server(() => {
    _ = send("a", "Hazel")
    expect send("b", "HAZEL").ends_with("Somebody here has that name. Try another.\n")
    match each("quit", "drop", "silence") {
      "quit" => expect write_bytes("a", "quit\n", 1s).is_closed()
      "drop" => close("a")
      else => wait(31m)
    }

    expect send("c", "Hazel").contains("Welcome, Hazel.")
  })
}

test "a newcomer is warned of its name's rumour, and judged on it all the same" {
  with_server(() => {
    _ = join("a", "Hazel")
    _ = join("bystander", "Clover")
    wait_until(5s)
    _ = send("a", "whisper beg bog")
    wait_until(21s)
    _ = send("a", "quit")
    wait_until(30s)
    expect warning_in(send("b", "Hazel")) == warning(290)
    expect warning_in(send("c", "Fiver")) is none
    expect receive("bystander") == ""
    _ = send_and_wait("b", "surrender reynard", 5s)
    expect send("b", "hush").contains("flings you into the bog.")
  })
}

test "the warning about a name lasts just as long as its story" {
  with_server(() => {
    (joined_at, expected) = each<(Duration, Text?)>((319s, warning(1)), (320s, none))
    _ = join("a", "Hazel")
    wait_until(5s)
    _ = send_and_wait("a", "whisper beg bog", 16s)
    _ = send("a", "quit")
    wait_until(joined_at)
    expect warning_in(send("b", "Hazel")) == expected
  })
}

test "the warning goes by the last story that any fox knows, and a whisper alone isn't one" {
  with_server(() => {
    home = join("a", "Hazel")
    _ = join("b", "Holly")
    wait_until(5s)
    for connection in ["a", "b"] { _ = send(connection, "whisper beg bog") }
    wait_until(10s)
    _ = send("b", "quit")
    wait_until(21s)
    _ = send("a", "raid abbey 10")
    wait_until(27s)
    _ = send("a", "boast {home}")
    wait_until(28s)
    expect send("a", "bolt\nquit").contains("You bring home 10 carrots")
    wait_until(30s)
    expect warning_in(send("c", "Hazel")) == warning(298)
    expect warning_in(send("d", "Holly")) is none
  })
}
