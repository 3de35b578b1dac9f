// These tests run the real main on a simulated network and clock.
import tasks
import server/scenarios { checkpoint, close, send_sigterm, wait, write_bytes }

pub fn with_server(options: [Str] = [], scenario: fn()) {
  scenarios.run(main, settings: ["--listen", "127.0.0.1:8090"] + options, scenario)
}

// How long the server has been running.
pub fn elapsed() -> Duration { Duration.from_ms(checkpoint().since) }

pub fn wait_until(time: Duration) { wait(time - elapsed()) }

// Freezes the server between those two times. Returns a second before it wakes.
pub fn hold_up(from: Duration, to: Duration) {
  wait_until(from)
  scenarios.main_host().pause(to - from)
  wait_until(to - 1s)
}

// Returns what has arrived on the named connection, or else what first arrives within the timeout.
pub fn receive(connection: Str, timeout: Duration = 1s) -> Text {
  write_bytes(connection, "", timeout).bytes().utf8_lossy()
}

// Waits for the next news, and returns the second in which it came as well.
pub fn next_news(connection: Str) -> (Int, Text) {
  news = receive(connection, 1m)
  (elapsed().seconds(), news)
}

// Sends a line on the named connection, which stays open, and returns what has arrived.
pub fn send(connection: Str, line: Str, timeout: Duration = 1s) -> Text {
  write_bytes(connection, "{line}\n", timeout).bytes().utf8_lossy()
}

// Follows `hold_up`, and waits long enough for what arrives as the server wakes.
pub fn send_while_held_up(connection: Str, line: Str) -> Text {
  send(connection, line, timeout: 2s)
}

// Sends a line, and returns all that arrives in the time after it.
pub fn send_and_wait(connection: Str, line: Str, time: Duration) -> Text {
  reply = send(connection, line)
  wait(time)
  reply + receive(connection)
}

// Sends a line, and then asks for far more than the connection can hold, without reading any of it.
pub fn stop_reading(connection: Str, line: Str) {
  _ = write_bytes(connection, "{line}\n" + "help\n".repeat(300), 0s)
}

// Joins, and returns the rabbit's home.
pub fn join(connection: Str, name: Str) -> Text { secret_in(send(connection, name)).0 }

// Returns the home and the dread that a player has been told.
pub fn secret_in(told: Str) -> (Text, Text) {
  home = told.cut_text("at home in the ").1 else panic("no home")
  dread = told.cut_text("you dread the ").1 else panic("no dread")
  (home.cut(',').0, dread.cut('.').0)
}

// The line that a welcome has added to its usual two, if any.
pub fn warning_in(told: Str) -> Text? {
  match told.cut_text("Welcome, ").1?.lines() {
    some([_, _]) => none
    some([_, added, _]) => added
    else => panic("that's not a welcome")
  }
}

// What that line says to a name that the foxes will remember for this long.
pub fn warning(seconds: Int) -> Text {
  "The foxes will mistake you for an earlier rabbit of this name, until they forget it in {seconds}s."
}

test "a player can't spoil a second trick by coming back under another name" with scenarios {
  with_server(() => {
    first_home = join("a", "Hazel")
    _ = send_and_wait("a", "raid manor 10", 5s)
    expect send("a", "beg {first_home}\ntaunt\nquit").contains("You bring home 20 carrots")

    home = join("b", "Holly")
    _ = send_and_wait("b", "surrender vesper", 5s)
    expect send("b", "boast {home}").contains("Home sweet home!")
    expect send("b", "taunt").starts_with("Nobody can taunt while begging is spoiled.")
    expect send("b", "howl").starts_with("You howl and thrash, and lose a turn (10s).")
    expect receive("b", 10s).contains("You're back in play.")
  })
}

test "of rabbits who taunt at once, about different tricks, just one spoils its own"
    with scenarios {
  with_server(() => {
    names = ["Hazel", "Fiver", "Clover"]
    gardens = ["manor", "abbey", "mill"]
    tricks = [("beg", "begging"), ("boast", "boasting"), ("shrug", "shrugging")]
    homes = names.map(name => join(name, name))
    replies = simulate(only: [], () => {
      _ = tasks.map_index(3, i => send(names[i], "raid {gardens[i]} 10"))
      wait(5s)
      _ = tasks.map_index(3, i => send(names[i], "{tricks[i].0} {homes[i]}"))
      tasks.map_index(3, i => send(names[i], "taunt"))
    })

    first = replies.find_where(reply => reply.contains("Born and bred")) else panic("none taunted")
    spoiled = tricks[first].1
    expect replies.count(reply => reply.contains("Nobody can taunt while {spoiled} is")) == 2
    expect replies.all(reply => reply.count("has taunted") == 1)
    expect send("Hazel", "look").ends_with("No fox will fall for {spoiled}.\n")
    expect send("Hazel", "who").count(" 0 carrots") == 2
  })
}

test "of rabbits who bolt from one fox at once, each is remembered once" with scenarios {
  with_server(() => {
    names = ["Hazel", "Fiver", "Clover"]
    homes = names.map(name => join(name, name))
    simulate(only: [], () => {
      _ = tasks.map_index(3, i => send(names[i], "raid manor 10"))
      wait(5s)
      _ = tasks.map_index(3, i => send(names[i], "beg {homes[i]}"))
      _ = tasks.map_index(3, i => send(names[i], "bolt\nbolt"))
    })

    _ = send("Hazel", "spy")
    wait(15s)
    heard = receive("Hazel")
    expect heard.contains("swap 3 new stories") and heard.contains("shrug 45, beg 37")
    expect send("Fiver", "who").count(" 10 carrots") == 3
  })
}

test "rabbits who whisper at once start one rumour each, in the order of their names"
    with scenarios {
  with_server(() => {
    names = ["Hazel", "alfie", "ALF"]
    for name in names { _ = join(name, name) }
    _ = send("spy", "Fiver\nspy")
    simulate(only: [], () => {
      _ = tasks.map_index(3, i => send(names[i], "whisper beg bog\nwhisper beg bog"))
    })

    wait(20s)
    heard = receive("spy")
    expect heard.contains("swap 3 new stories") and heard.contains("Tod: beg 87")
    expect heard.lines()[1..4].map(line => line.words().list()[3]) == ["Alf", "Alfie", "Hazel"]
    for name in names {
      expect receive(name) == "Reynard and Tod meet, and hear your rumour. You creep away.\n"
    }
  })
}

test "a name that's taken while the server is held up gets the warning that's true as it wakes"
    with scenarios {
  with_server(() => {
    (woken_at, expected) = each<(Duration, Text?)>((70s, warning(250)), (320s, none))
    _ = send_and_wait("a", "Hazel\nwhisper beg bog", 21s)
    _ = send("a", "quit")
    wait_until(woken_at - 41s)
    _ = receive("b")
    hold_up(woken_at - 40s, woken_at)
    expect warning_in(send_while_held_up("b", "Hazel")) == expected
  })
}

test "a captive that dawdles is back within a minute, though another has stopped reading"
    with scenarios {
  with_server(() => {
    home = join("a", "Hazel")
    _ = join("b", "Fiver")
    stop_reading("b", "surrender rufus")
    _ = send("a", "raid manor 10")
    expect receive("a", 5s).contains("SNAP!")
    caught = checkpoint()
    wait(29s)
    expect send("a", "beg {home}").contains("Home sweet home!")
    wait(14s)
    expect send("a", "howl").contains("You howl and thrash")
    expect receive("a", 15s).contains("You're back in play.")
    expect 52_000 < checkpoint().at - caught.at < 55_000
    expect send("a", "raid mill").starts_with("You creep")

    // Fiver's own capture has run its course meanwhile.
    backlog = send("b", "look")
    expect backlog.contains("says Rufus, and flings you")
      and backlog.contains("You're free to roam.")
  })
}

test "captives who stall twice at once get one stall each, and are back at the minute"
    with scenarios {
  with_server(() => {
    names = ["Hazel", "Fiver", "Clover"]
    homes = names.map(name => join(name, name))
    for name in names { _ = send(name, "raid manor 10") }
    for name in names { expect receive(name, 5s).contains("SNAP!") }
    caught = checkpoint()
    replies = simulate(only: [], () => tasks.map_index(3, i => send(names[i], "stall\nstall")))
    for reply in replies {
      expect reply.lines() is [accepted, refused]
        and accepted.starts_with("You hem and haw")
        and refused.starts_with("You've stalled already.")
    }

    wait(40s)
    for i, name in names {
      expect send(name, "beg {homes[i]}").contains("Home sweet home!")
    }

    wait(13s)
    for name in names { expect send(name, "howl").contains("You howl and thrash") }
    for name in names { expect receive(name, 15s).contains("You're back in play.") }

    expect 59_900 < checkpoint().at - caught.at < 60_100
  })
}

test "a client that reads nothing for a minute loses its place" with scenarios {
  with_server(() => {
    _ = join("a", "Hazel")
    stop_reading("a", "look")
    wait(50s)
    expect send("b", "Hazel").contains("has that name")
    wait(20s)
    expect send("b", "Hazel").contains("Welcome, Hazel.")
  })
}

test "a player who drops out takes nobody else's carrots or capture with it" with scenarios {
  with_server(() => {
    _ = join("b", "Fiver")
    home = join("a", "Hazel")
    _ = send("a", "raid manor 10")
    wait(5s)
    expect send("a", "beg {home}\nbolt\nraid mill 10").contains("You bring home 10 carrots")
    _ = send("b", "raid mill 10")
    wait(15s)
    close("b")
    wait(1s)
    expect send("a", "who").ends_with("\nHazel            10 carrots\n")
    wait(20s)
    expect receive("a").contains("says Rufus, and flings you")
  })
}

const too_long = "That line was too long.\n"

test "a line may have 256 bytes, and a longer one costs neither the name nor the carrots"
    with scenarios {
  with_server(() => {
    ending = each("", "\r")
    _ = receive("a")
    expect send("a", "x".repeat(300) + ending) == too_long
    home = join("a", "Hazel")
    _ = send_and_wait("a", "raid manor 10", 5s)
    _ = send("a", "beg {home}\nbolt")
    expect send("a", "who".pad_end(256) + ending) == "Hazel            10 carrots\n"
    expect send("a", "who".pad_end(257) + ending) == too_long
    expect send("a", "look").starts_with("You're free to roam. You have 10 carrots.")
    expect send("b", "Hazel").contains("has that name")
  })
}

test "neither end of a long line is played" with scenarios {
  with_server(() => {
    home = join("a", "Hazel")
    wait_until(1s)
    _ = send("a", "raid manor 10")
    wait_until(10s)
    expect receive("a").starts_with("SNAP!")
    expect send("a", "beg scree".pad_end(200_000) + "quit") == too_long
    wait_until(15s)
    expect send("a", "look").starts_with("Reynard is waiting for you to beg, boast or shrug (21s).")
    expect send("a", "beg {home}\nbolt").contains("You bring home 10 carrots")
  })
}

test "news arrives while a long line is unfinished" with scenarios {
  with_server(() => {
    _ = join("a", "Hazel")
    wait_until(1s)
    _ = send("a", "raid manor 10")
    wait_until(10s)
    expect write_bytes("a", "x".repeat(300), 1s).contains("SNAP!")
    expect receive("a", 30s).contains("flings you")
    expect elapsed().seconds() == 36
    wait_until(70s)
    expect not receive("a").contains("too long")
    expect send("a", "quit") == too_long
    expect send("a", "look").starts_with("You're free to roam.")
  })
}

type Word = who | help | dig | quit
type LineByte = u8 where it != '\n'

// The client makes a `pause` between two pieces of one line.
type Piece = word(Word) | run(LineByte, count: u8) | spaces(u16) | pad_to_limit | cr | pause

// Sends a line in pieces. Returns it without its ending, and all that has arrived meanwhile.
fn send_pieces(connection: Str, pieces: [Piece]) -> (List<u8>, Text) {
  var line = List<u8>(), sent = 0, replies = ""
  for piece in pieces {
    match piece {
      :word(word) => line.extend(word.name)
      :run(byte, count) => line.grow_by(count, byte)
      :spaces(count) => line.grow_by(count, ' ')
      :pad_to_limit => line.grow_to(max(line.size, 256), ' ')
      :cr => line.push('\r')
      :pause => {
        replies += write_bytes(connection, line[sent..], 100ms).bytes().utf8_lossy()
        sent = line.size
      }
    }
  }

  replies += write_bytes(connection, concat([line[sent..], "\n"]), 1s).bytes().utf8_lossy()
  (copy (line.strip_suffix("\r") else line), replies)
}

test "whatever a line holds and however it arrives, only quit takes a rabbit out of the game" (
  lines: [[Piece; 6]; 2],
) with scenarios {
  with_server(() => {
    home = join("a", "Hazel")
    _ = send_and_wait("a", "raid manor 10", 5s)
    _ = send("a", "beg {home}\nbolt")
    for pieces in lines {
      (line, replies) = send_pieces("a", pieces)
      if line.size > 256 {
        expect replies == too_long
      } else if replies == "You slip away under the hedge.\n" {
        expect line.contains("quit")
        return
      } else {
        expect replies != "" and not replies.contains(too_long)
      }

      expect send("a", "who") == "Hazel            10 carrots\n"
    }
  })
}

test "whatever a long line holds and however it arrives, a name can still follow it" (
  pieces: [Piece; 6],
) with scenarios {
  with_server(() => {
    _ = receive("a")
    (_, replies) = send_pieces("a", pieces[..] + [:pad_to_limit, :word(:quit)])
    expect replies == too_long
    expect send("a", "Hazel").starts_with("Welcome, Hazel.")
  })
}

test "a player may be silent for a minute at the name prompt, and for 30 in play, even in a long line"
    with scenarios {
  with_server(() => {
    (line, limit) = each(("help", 1m), ("Hazel", 30m))
    _ = send("a", line)
    if each(false, true) { _ = write_bytes("a", "x".repeat(300), 0s) }
    wait(limit - 3s)
    expect receive("a") == ""
    wait(3s)
    expect receive("a") == "You've been quiet for so long that you've dozed off.\n"
  })
}

test "a player keeps its place in a full warren, however slowly it sends a long line"
    with scenarios {
  with_server(() => {
    _ = join("a", "Hazel")
    for i in 1..200 {
      _ = join("client-{i}", "bun{Char(u8(97 + i / 26))}{Char(u8(97 + i % 26))}")
    }

    for piece in ["x", "x".repeat(300), "x"] {
      _ = write_bytes("a", piece, 1s)
      wait(2m)
      expect receive("latecomer") == "The warren is full. Try again later.\n"
    }

    expect send("a", "") == too_long
  })
}

test "a browser can't get its lines played by opening with a long URL" with scenarios {
  with_server(() => {
    _ = write_bytes("a", "POST /" + "x".repeat(each(300, 100_000)), 1s)
    expect write_bytes("a", " HTTP/1.1\r\n\r\nHazel\n", 1s).is_closed()
  })
}

test "a raid that's typed while the server is held up has all of its time" with scenarios {
  with_server(() => {
    home = join("a", "Hazel")
    hold_up(2s, 42s)
    expect send_while_held_up("a", "raid manor 10")
      == "You creep into the manor garden for 10 carrots...\n"
    expect next_news("a") is (47, news) and news.contains("You have 30s")
    wait_until(70s)
    expect send("a", "beg {home}\nbolt").contains("You bring home 10 carrots")
  })
}

test "rabbits who dig, spy and whisper at once, while the server is held up, begin when it wakes"
    with scenarios {
  with_server(() => {
    moves = [("Hazel", "dig"), ("Fiver", "spy"), ("Holly", "whisper beg bog")]
    for (name, _) in moves { _ = join(name, name) }
    hold_up(2s, 27s)
    replies = tasks.map(moves, ((name, line)) => send_while_held_up(name, line))
    expect replies[0].ends_with("where no fox will look (10s).\n")
    expect replies[1..].all(reply => reply.ends_with("wait for Vesper and Rufus (13s).\n"))
    expect next_news("Hazel") is (37, dug) and dug.starts_with("The new burrow is ready.")
    expect next_news("Fiver") is (40, heard)
      and heard.lines()[..2] == [
        "Vesper and Rufus meet, and swap 1 new story.",
        "  \"They say that Holly begged to be spared the bog, and howled there.\"",
      ]
  })
}

test "a capture that ran out while the server was held up doesn't stop the next raid"
    with scenarios {
  with_server(() => {
    _ = join("a", "Hazel")
    wait_until(1s)
    _ = send("a", "raid manor 10")
    expect next_news("a") is (6, caught) and caught.starts_with("SNAP! Reynard")
    hold_up(10s, 80s)
    told = send_while_held_up("a", "raid abbey 10").lines().map(line => Text(line))
    expect told[0].contains("says Reynard, and flings you")
    expect told.last_items(2) is [ending, set_out]
      and (ending.starts_with("You bolt") or ending.ends_with("You're back in play."))
      and set_out == "You creep into the abbey garden for 10 carrots..."
    expect next_news("a") is (85, news) and news.starts_with("SNAP! Vesper")
  })
}

test "another rabbit's raid doesn't cost a captive what it typed while the server was held up"
    with scenarios {
  with_server(() => {
    names = each(["Hazel", "Fiver"], ["Fiver", "Hazel"])
    homes = Map.of(names, name => (name, join(name, name)))
    _ = send_and_wait("Hazel", "raid manor 10", 5s)
    hold_up(10s, 80s)
    _ = write_bytes("Fiver", "raid abbey 10\n", 0s)
    expect send_while_held_up("Hazel", "stall\nbeg {homes["Hazel"]}\nbolt")
      .contains("You bring home 10 carrots")
    expect receive("Fiver") == "You creep into the abbey garden for 10 carrots...\n"
  })
}

table Errand | line: Str         | beginning: Str   | ending: Str {
  raid       | "raid manor 10"   | "You creep into" | "SNAP!"
  surrender  | "surrender tod"   | "You stroll"     | "SNAP!"
  dig        | "dig"             | "You set off"    | "The new burrow is ready."
  spy        | "spy"             | "You hide among" | "How much real fear"
  whisper    | "whisper beg bog" | "You hide at"    | "hear your rumour"
}

// When the errand should end, in seconds since the server started.
fn Errand.end(self, begun_at: Int) -> Int {
  match self {
    :raid | :surrender => begun_at + 5
    :dig => begun_at + 10
    :spy | :whisper => begun_at - begun_at % 20 + 20
  }
}

type Wait = Errand where it is :dig | :spy | :whisper  // which leaves the rabbit free
type Seconds = Int where 2 <= it <= 130

// The earlier errand begins a second before the server is held up, and so loses that time.
test "however long the server is held up, what's typed meanwhile has its whole time from the waking" (
  earlier: Wait?,
  errand: Errand,
  from: Seconds,
  length: Seconds,
) with scenarios {
  with_server(() => {
    _ = join("a", "Hazel")
    var free_at = 0
    if earlier is some(begun) {
      wait_until(1s * (from - 1))
      _ = send("a", begun.line)
      free_at = begun.end(from - 1)
    }

    woken_at = from + length
    hold_up(1s * from, 1s * woken_at)
    reply = send_while_held_up("a", errand.line).lines().last() else panic("no reply")
    if woken_at < free_at {
      expect reply.starts_with("Not now.") and reply.ends_with("({free_at - woken_at}s).")
    } else {
      expect reply.starts_with(errand.beginning)
      (second, news) = next_news("a")
      expect second == errand.end(woken_at) and news.contains(errand.ending)
    }
  })
}

test "at five times the speed, a captive has six seconds to plead" with scenarios {
  with_server(options: ["--speed", "5"], () => {
    _ = send("a", "Hazel\nsurrender tod")
    expect receive("a").starts_with("SNAP!")
    caught = checkpoint()
    expect receive("a", 30s).contains("flings you")
    expect 5_900 < checkpoint().at - caught.at < 6_100
  })
}

test "a shutdown doesn't wait for players" with scenarios {
  with_server(() => {
    _ = send("a", "Hazel")
    since = checkpoint()
    send_sigterm()
    expect since.exit_codes() == [0]
    expect checkpoint().at - since.at < 1000
    expect receive("a") == "The warren is closing for now.\n"
  })
}
