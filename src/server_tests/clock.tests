// The game's clock: its speed, and how it catches up after the server is held up.
import tasks
import server/scenarios { checkpoint, write_bytes }
import ../main {
  hold_up, join, next_news, receive, send, send_and_wait, send_while_held_up, wait_until, warning,
  warning_in, with_server,
}

with scenarios

test "at five times the speed, a captive has six seconds to plead" {
  with_server(options: ["--speed", "5"], () => {
    _ = send("a", "Hazel\nsurrender tod")
    expect receive("a").starts_with("SNAP!")
    caught = checkpoint()
    expect receive("a", 30s).contains("flings you")
    expect 5_900 < checkpoint().at - caught.at < 6_100
  })
}

test "the server doesn't start at a speed below 1 or above 100" {
  with_server(() => {
    ended = scenarios.run_command("--listen 127.0.0.1:8091 --speed {each(0, 101)}")
    expect ended.stderr.contains("--speed must be 1 to 100")
    expect ended.exit_code == 2 and ended.stdout == ""
  })
}

test "a raid that's typed while the server is held up has all of its time" {
  with_server(() => {
    home = join("a", "Hazel")
    hold_up(2s, 42s)
    expect send_while_held_up("a", "raid manor 10")
      == "You creep into the manor garden for 10 carrots...\n"
    expect next_news("a") is (47, news) and news.contains("You have 30s")
    wait_until(70s)
    expect send("a", "beg {home}\nbolt").contains("You bring home 10 carrots")
  })
}

test "rabbits who dig, spy and whisper at once, while the server is held up, begin when it wakes" {
  with_server(() => {
    moves = [("Hazel", "dig"), ("Fiver", "spy"), ("Holly", "whisper beg bog")]
    for (name, _) in moves { _ = join(name, name) }
    hold_up(2s, 27s)
    replies = tasks.map(moves, ((name, line)) => send_while_held_up(name, line))
    expect replies[0].ends_with("where no fox will look (10s).\n")
    expect replies[1..].all(reply => reply.ends_with("wait for Vesper and Rufus (13s).\n"))
    expect next_news("Hazel") is (37, dug) and dug.starts_with("The new burrow is ready.")
    expect next_news("Fiver") is (40, heard)
      and heard.lines()[..2] == [
        "Vesper and Rufus meet, and swap 1 new story.",
        "  \"They say that Holly begged to be spared the bog, and howled there.\"",
      ]
  })
}

test "a capture that ran out while the server was held up doesn't stop the next raid" {
  with_server(() => {
    _ = join("a", "Hazel")
    wait_until(1s)
    _ = send("a", "raid manor 10")
    expect next_news("a") is (6, caught) and caught.starts_with("SNAP! Reynard")
    hold_up(10s, 80s)
    told = send_while_held_up("a", "raid abbey 10").lines().map(line => Text(line))
    expect told[0].contains("says Reynard, and flings you")
    expect told.last_items(2) is [ending, set_out]
      and (ending.starts_with("You bolt") or ending.ends_with("You're back in play."))
      and set_out == "You creep into the abbey garden for 10 carrots..."
    expect next_news("a") is (85, news) and news.starts_with("SNAP! Vesper")
  })
}

test "another rabbit's raid doesn't cost a captive what it typed while the server was held up" {
  with_server(() => {
    names = each(["Hazel", "Fiver"], ["Fiver", "Hazel"])
    homes = Map.of(names, name => (name, join(name, name)))
    _ = send_and_wait("Hazel", "raid manor 10", 5s)
    hold_up(10s, 80s)
    _ = write_bytes("Fiver", "raid abbey 10\n", 0s)
    expect send_while_held_up("Hazel", "stall\nbeg {homes["Hazel"]}\nbolt")
      .contains("You bring home 10 carrots")
    expect receive("Fiver") == "You creep into the abbey garden for 10 carrots...\n"
  })
}

test "a name that's taken while the server is held up gets the warning that's true as it wakes" {
  with_server(() => {
    (woken_at, expected) = each<(Duration, Text?)>((70s, warning(250)), (320s, none))
    _ = send_and_wait("a", "Hazel\nwhisper beg bog", 21s)
    _ = send("a", "quit")
    wait_until(woken_at - 41s)
    _ = receive("b")
    hold_up(woken_at - 40s, woken_at)
    expect warning_in(send_while_held_up("b", "Hazel")) == expected
  })
}

table Errand | line: Str         | beginning: Str   | ending: Str {
  raid       | "raid manor 10"   | "You creep into" | "SNAP!"
  surrender  | "surrender tod"   | "You stroll"     | "SNAP!"
  dig        | "dig"             | "You set off"    | "The new burrow is ready."
  spy        | "spy"             | "You hide among" | "How much real fear"
  whisper    | "whisper beg bog" | "You hide at"    | "hear your rumour"
}

// When the errand should end, in seconds since the server started.
fn Errand.end(self, begun_at: Int) -> Int {
  match self {
    :raid | :surrender => begun_at + 5
    :dig => begun_at + 10
    :spy | :whisper => begun_at - begun_at % 20 + 20
  }
}

type Wait = Errand where it is :dig | :spy | :whisper  // which leaves the rabbit free
type Seconds = Int where 2 <= it <= 130

// The earlier errand begins a second before the server is held up, and so loses that time.
test "however long the server is held up, what's typed meanwhile has its whole time from the waking" (
  earlier: Wait?,
  errand: Errand,
  from: Seconds,
  length: Seconds,
) {
  with_server(() => {
    _ = join("a", "Hazel")
    var free_at = 0
    if earlier is some(begun) {
      wait_until(1s * (from - 1))
      _ = send("a", begun.line)
      free_at = begun.end(from - 1)
    }

    woken_at = from + length
    hold_up(1s * from, 1s * woken_at)
    reply = send_while_held_up("a", errand.line).lines().last() else panic("no reply")
    if woken_at < free_at {
      expect reply.starts_with("Not now.") and reply.ends_with("({free_at - woken_at}s).")
    } else {
      expect reply.starts_with(errand.beginning)
      (second, news) = next_news("a")
      expect second == errand.end(woken_at) and news.contains(errand.ending)
    }
  })
}
