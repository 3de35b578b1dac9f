// These tests run the real main on a simulated network and clock.
import tasks
import server/scenarios { checkpoint, close, send_sigterm, wait, write_bytes }

pub fn with_server(options: [Str] = [], scenario: fn()) {
  scenarios.run(main, settings: ["--listen", "127.0.0.1:8090"] + options, scenario)
}

// How long the server has been running.
pub fn elapsed() -> Duration { Duration.from_ms(checkpoint().since) }

pub fn wait_until(time: Duration) { wait(time - elapsed()) }

// Freezes the server between those two times. Returns a second before it wakes.
pub fn hold_up(from: Duration, to: Duration) {
  wait_until(from)
  scenarios.main_host().pause(to - from)
  wait_until(to - 1s)
}

// Returns what has arrived on the named connection, or else what first arrives within the timeout.
pub fn receive(connection: Str, timeout: Duration = 1s) -> Text {
  write_bytes(connection, "", timeout).bytes().utf8_lossy()
}

// Waits for the next news, and returns the second in which it came as well.
pub fn next_news(connection: Str) -> (Int, Text) {
  news = receive(connection, 1m)
  (elapsed().seconds(), news)
}

// Sends a line on the named connection, which stays open, and returns what has arrived.
pub fn send(connection: Str, line: Str, timeout: Duration = 1s) -> Text {
  write_bytes(connection, "{line}\n", timeout).bytes().utf8_lossy()
}

// Follows `hold_up`, and waits long enough for what arrives as the server wakes.
pub fn send_while_held_up(connection: Str, line: Str) -> Text {
  send(connection, line, timeout: 2s)
}

// Sends a line, and returns all that arrives in the time after it.
pub fn send_and_wait(connection: Str, line: Str, time: Duration) -> Text {
  reply = send(connection, line)
  wait(time)
  reply + receive(connection)
}

// Sends a line, and then asks for far more than the connection can hold, without reading any of it.
pub fn stop_reading(connection: Str, line: Str) {
  _ = write_bytes(connection, "{line}\n" + "help\n".repeat(300), 0s)
}

// Joins, and returns the rabbit's home.
pub fn join(connection: Str, name: Str) -> Text { secret_in(send(connection, name)).0 }

// Returns the home and the dread that a player has been told.
pub fn secret_in(told: Str) -> (Text, Text) {
  home = told.cut_text("at home in the ").1 else panic("no home")
  dread = told.cut_text("you dread the ").1 else panic("no dread")
  (home.cut(',').0, dread.cut('.').0)
}

// The line that a welcome has added to its usual two, if any.
pub fn warning_in(told: Str) -> Text? {
  match told.cut_text("Welcome, ").1?.lines() {
    some([_, _]) => none
    some([_, added, _]) => added
    else => panic("that's not a welcome")
  }
}

// What that line says to a name that the foxes will remember for this long.
pub fn warning(seconds: Int) -> Text {
  "The foxes will mistake you for an earlier rabbit of this name, until they forget it in {seconds}s."
}

test "a name that's taken while the server is held up gets the warning that's true as it wakes"
    with scenarios {
  with_server(() => {
    (woken_at, expected) = each<(Duration, Text?)>((70s, warning(250)), (320s, none))
    _ = send_and_wait("a", "Hazel\nwhisper beg bog", 21s)
    _ = send("a", "quit")
    wait_until(woken_at - 41s)
    _ = receive("b")
    hold_up(woken_at - 40s, woken_at)
    expect warning_in(send_while_held_up("b", "Hazel")) == expected
  })
}

test "a raid that's typed while the server is held up has all of its time" with scenarios {
  with_server(() => {
    home = join("a", "Hazel")
    hold_up(2s, 42s)
    expect send_while_held_up("a", "raid manor 10")
      == "You creep into the manor garden for 10 carrots...\n"
    expect next_news("a") is (47, news) and news.contains("You have 30s")
    wait_until(70s)
    expect send("a", "beg {home}\nbolt").contains("You bring home 10 carrots")
  })
}

test "rabbits who dig, spy and whisper at once, while the server is held up, begin when it wakes"
    with scenarios {
  with_server(() => {
    moves = [("Hazel", "dig"), ("Fiver", "spy"), ("Holly", "whisper beg bog")]
    for (name, _) in moves { _ = join(name, name) }
    hold_up(2s, 27s)
    replies = tasks.map(moves, ((name, line)) => send_while_held_up(name, line))
    expect replies[0].ends_with("where no fox will look (10s).\n")
    expect replies[1..].all(reply => reply.ends_with("wait for Vesper and Rufus (13s).\n"))
    expect next_news("Hazel") is (37, dug) and dug.starts_with("The new burrow is ready.")
    expect next_news("Fiver") is (40, heard)
      and heard.lines()[..2] == [
        "Vesper and Rufus meet, and swap 1 new story.",
        "  \"They say that Holly begged to be spared the bog, and howled there.\"",
      ]
  })
}

test "a capture that ran out while the server was held up doesn't stop the next raid"
    with scenarios {
  with_server(() => {
    _ = join("a", "Hazel")
    wait_until(1s)
    _ = send("a", "raid manor 10")
    expect next_news("a") is (6, caught) and caught.starts_with("SNAP! Reynard")
    hold_up(10s, 80s)
    told = send_while_held_up("a", "raid abbey 10").lines().map(line => Text(line))
    expect told[0].contains("says Reynard, and flings you")
    expect told.last_items(2) is [ending, set_out]
      and (ending.starts_with("You bolt") or ending.ends_with("You're back in play."))
      and set_out == "You creep into the abbey garden for 10 carrots..."
    expect next_news("a") is (85, news) and news.starts_with("SNAP! Vesper")
  })
}

test "another rabbit's raid doesn't cost a captive what it typed while the server was held up"
    with scenarios {
  with_server(() => {
    names = each(["Hazel", "Fiver"], ["Fiver", "Hazel"])
    homes = Map.of(names, name => (name, join(name, name)))
    _ = send_and_wait("Hazel", "raid manor 10", 5s)
    hold_up(10s, 80s)
    _ = write_bytes("Fiver", "raid abbey 10\n", 0s)
    expect send_while_held_up("Hazel", "stall\nbeg {homes["Hazel"]}\nbolt")
      .contains("You bring home 10 carrots")
    expect receive("Fiver") == "You creep into the abbey garden for 10 carrots...\n"
  })
}

table Errand | line: Str         | beginning: Str   | ending: Str {
  raid       | "raid manor 10"   | "You creep into" | "SNAP!"
  surrender  | "surrender tod"   | "You stroll"     | "SNAP!"
  dig        | "dig"             | "You set off"    | "The new burrow is ready."
  spy        | "spy"             | "You hide among" | "How much real fear"
  whisper    | "whisper beg bog" | "You hide at"    | "hear your rumour"
}

// When the errand should end, in seconds since the server started.
fn Errand.end(self, begun_at: Int) -> Int {
  match self {
    :raid | :surrender => begun_at + 5
    :dig => begun_at + 10
    :spy | :whisper => begun_at - begun_at % 20 + 20
  }
}

type Wait = Errand where it is :dig | :spy | :whisper  // which leaves the rabbit free
type Seconds = Int where 2 <= it <= 130

// The earlier errand begins a second before the server is held up, and so loses that time.
test "however long the server is held up, what's typed meanwhile has its whole time from the waking" (
  earlier: Wait?,
  errand: Errand,
  from: Seconds,
  length: Seconds,
) with scenarios {
  with_server(() => {
    _ = join("a", "Hazel")
    var free_at = 0
    if earlier is some(begun) {
      wait_until(1s * (from - 1))
      _ = send("a", begun.line)
      free_at = begun.end(from - 1)
    }

    woken_at = from + length
    hold_up(1s * from, 1s * woken_at)
    reply = send_while_held_up("a", errand.line).lines().last() else panic("no reply")
    if woken_at < free_at {
      expect reply.starts_with("Not now.") and reply.ends_with("({free_at - woken_at}s).")
    } else {
      expect reply.starts_with(errand.beginning)
      (second, news) = next_news("a")
      expect second == errand.end(woken_at) and news.contains(errand.ending)
    }
  })
}

test "at five times the speed, a captive has six seconds to plead" with scenarios {
  with_server(options: ["--speed", "5"], () => {
    _ = send("a", "Hazel\nsurrender tod")
    expect receive("a").starts_with("SNAP!")
    caught = checkpoint()
    expect receive("a", 30s).contains("flings you")
    expect 5_900 < checkpoint().at - caught.at < 6_100
  })
}
