// Clients that fall silent, stop reading or drop out, and a server that shuts down.
import server/scenarios { checkpoint, close, send_sigterm, wait, write_bytes }
import ../main { join, receive, send, stop_reading, with_server }

with scenarios

test "a player may be silent for a minute at the name prompt, and for 30 in play, even in a long line" {
  with_server(() => {
    (line, limit) = each(("help", 1m), ("Hazel", 30m))
    _ = send("a", line)
    if each(false, true) { _ = write_bytes("a", "x".repeat(300), 0s) }
    wait(limit - 3s)
    expect receive("a") == ""
    wait(3s)
    expect receive("a") == "You've been quiet for so long that you've dozed off.\n"
  })
}

test "a client that reads nothing for a minute loses its place" {
  with_server(() => {
    _ = join("a", "Hazel")
    stop_reading("a", "look")
    wait(50s)
    expect send("b", "Hazel").contains("has that name")
    wait(20s)
    expect send("b", "Hazel").contains("Welcome, Hazel.")
  })
}

test "a captive that dawdles is back within a minute, though another has stopped reading" {
  with_server(() => {
    home = join("a", "Hazel")
    _ = join("b", "Fiver")
    stop_reading("b", "surrender rufus")
    _ = send("a", "raid manor 10")
    expect receive("a", 5s).contains("SNAP!")
    caught = checkpoint()
    wait(29s)
    expect send("a", "beg {home}").contains("Home sweet home!")
    wait(14s)
    expect send("a", "howl").contains("You howl and thrash")
    expect receive("a", 15s).contains("You're back in play.")
    expect 52_000 < checkpoint().at - caught.at < 55_000
    expect send("a", "raid mill").starts_with("You creep")

    // Fiver's own capture has run its course meanwhile.
    backlog = send("b", "look")
    expect backlog.contains("says Rufus, and flings you")
      and backlog.contains("You're free to roam.")
  })
}

test "a player who drops out takes nobody else's carrots or capture with it" {
  with_server(() => {
    _ = join("b", "Fiver")
    home = join("a", "Hazel")
    _ = send("a", "raid manor 10")
    wait(5s)
    expect send("a", "beg {home}\nbolt\nraid mill 10").contains("You bring home 10 carrots")
    _ = send("b", "raid mill 10")
    wait(15s)
    close("b")
    wait(1s)
    expect send("a", "who").ends_with("\nHazel            10 carrots\n")
    wait(20s)
    expect receive("a").contains("says Rufus, and flings you")
  })
}

test "a shutdown doesn't wait for players" {
  with_server(() => {
    _ = send("a", "Hazel")
    since = checkpoint()
    send_sigterm()
    expect since.exit_codes() == [0]
    expect checkpoint().at - since.at < 1000
    expect receive("a") == "The warren is closing for now.\n"
  })
}
