// The helpers that the tests in src/server_tests share. Each file there has one subject, and runs
// the real main on a simulated network and clock.
import server/scenarios { checkpoint, wait, write_bytes }

pub fn with_server(options: [Str] = [], scenario: fn()) {
  scenarios.run(main, settings: ["--listen", "127.0.0.1:8090"] + options, scenario)
}

// How long the server has been running.
pub fn elapsed() -> Duration { Duration.from_ms(checkpoint().since) }

pub fn wait_until(time: Duration) { wait(time - elapsed()) }

// Freezes the server between those two times. Returns a second before it wakes.
pub fn hold_up(from: Duration, to: Duration) {
  wait_until(from)
  scenarios.main_host().pause(to - from)
  wait_until(to - 1s)
}

// Returns what has arrived on the named connection, or else what first arrives within the timeout.
pub fn receive(connection: Str, timeout: Duration = 1s) -> Text {
  write_bytes(connection, "", timeout).bytes().utf8_lossy()
}

// Waits for the next news, and returns the second in which it came as well.
pub fn next_news(connection: Str) -> (Int, Text) {
  news = receive(connection, 1m)
  (elapsed().seconds(), news)
}

// Sends a line on the named connection, which stays open, and returns what has arrived.
pub fn send(connection: Str, line: Str, timeout: Duration = 1s) -> Text {
  write_bytes(connection, "{line}\n", timeout).bytes().utf8_lossy()
}

// Follows `hold_up`, and waits long enough for what arrives as the server wakes.
pub fn send_while_held_up(connection: Str, line: Str) -> Text {
  send(connection, line, timeout: 2s)
}

// Sends a line, and returns all that arrives in the time after it.
pub fn send_and_wait(connection: Str, line: Str, time: Duration) -> Text {
  reply = send(connection, line)
  wait(time)
  reply + receive(connection)
}

// Sends a line, and then asks for far more than the connection can hold, without reading any of it.
pub fn stop_reading(connection: Str, line: Str) {
  _ = write_bytes(connection, "{line}\n" + "help\n".repeat(300), 0s)
}

// Joins, and returns the rabbit's home.
pub fn join(connection: Str, name: Str) -> Text { secret_in(send(connection, name)).0 }

// Returns the home and the dread that a player has been told.
pub fn secret_in(told: Str) -> (Text, Text) {
  home = told.cut_text("at home in the ").1 else panic("no home")
  dread = told.cut_text("you dread the ").1 else panic("no dread")
  (home.cut(',').0, dread.cut('.').0)
}

// The line that a welcome has added to its usual two, if any.
pub fn warning_in(told: Str) -> Text? {
  match told.cut_text("Welcome, ").1?.lines() {
    some([_, _]) => none
    some([_, added, _]) => added
    else => panic("that's not a welcome")
  }
}

// What that line says to a name that the foxes will remember for this long.
pub fn warning(seconds: Int) -> Text {
  "The foxes will mistake you for an earlier rabbit of this name, until they forget it in {seconds}s."
}
