// Handles one player's connection.
import net
import server/listener { EndReason }
import ./command
import ./hub { Seat }
import ./prose

const max_line_size = 256
const max_players = 200
const max_silence = 30m  // Before a player has given a name, the listener allows just a minute.

pub const options: listener.Options = listener.Options {
  max_connections: max_players,
  files_per_connection: 0,
  memory_per_connection: 256 << 10,
  shutdown_timeout: 4s,
}

// The player's outbox has overflowed, so it has missed some news.
type FellBehind {}

pub fn handle_connection(edit connection: listener.Connection) {
  say(edit connection, prose.greeting)
  if ask_name(edit connection) is some(seat) {
    connection.idle_timeout = max_silence
    play(edit connection, seat) catch FellBehind(_) { say(edit connection, prose.fell_behind) }
  }
}

// Returns none if the player quits first.
fn ask_name(edit connection: listener.Connection) -> Seat? {
  loop {
    connection.mark_idle()
    line = connection.read_line(max_line_size) catch :too_long {
      // This sends nothing until the line ends. That will do, since there's no mail without a seat.
      connection.skip_line()
      say(edit connection, prose.too_long)
      continue
    }

    match command.parse_name(line.utf8_lossy()) {
      none => say(edit connection, prose.bad_name())
      some(name) if name == "Help" => say(edit connection, "{prose.help}\n\n{prose.greeting}")
      some(name) if name == "Quit" => {
        say(edit connection, prose.farewell)
        return none
      }
      some(name) => {
        return hub.join(name) else {
          say(edit connection, prose.name_taken)
          continue
        }
      }
    }
  }
}

fn play(edit connection: listener.Connection, seat: Seat) {
  // A rabbit's move is the one on the latest line that its own player sent.
  claim before Seat.play(mover, move) {
    mover.name == seat.name and last command.parse returned :play(typed) and typed == move
  }

  claim before command.parse(text) {
    last listener.Connection.read_line_or returned some(line) and text == line.utf8_lossy()
  }

  loop {
    line = wait_for_line(edit connection, seat) catch EndReason.too_long {
      skip_long_line(edit connection, seat)
      say(edit connection, prose.too_long)
      continue
    }

    // People mistype, so a line that isn't a command doesn't end the connection.
    typed = command.parse(line.utf8_lossy()) catch mistake {
      say(edit connection, prose.of_mistake(mistake))
      continue
    }

    match typed {
      :play(move) => seat.play(move)
      :help => say(edit connection, prose.help)
      :quit => return say(edit connection, prose.farewell)
    }
  }
}

// Returns the player's next line, and sends it any mail that comes meanwhile.
fn wait_for_line(edit connection: listener.Connection, seat: Seat) -> List<u8> {
  loop {
    send_mail(edit connection, seat)
    connection.mark_idle()
    input = connection.read_line_or(max_line_size, seat.mail_signal(), () => seat.has_mail())
    if take input is some(line) { return line }
  }
}

fn send_mail(edit connection: listener.Connection, seat: Seat) {
  mail = seat.take_mail()
  connection.send(mail.text)
  if mail.has_overflowed { fail FellBehind {} }
}

// Drops a line that's too long, piece by piece, and goes on sending mail until the line has ended.
fn skip_long_line(edit connection: listener.Connection, seat: Seat) {
  loop {
    // This stops just short of any newline. So whether or not that has arrived yet, the next line
    // to be read is this one's tail, which may be empty, and never the command after it.
    connection.skip(connection.buffered().find_or_end('\n'))
    _ = wait_for_line(edit connection, seat) catch EndReason.too_long { continue }
    return
  }
}

fn say(edit connection: listener.Connection, text: Str) { connection.send("{text}\n") }

pub fn send_goodbye(socket: net.Conn, reason: EndReason) {
  goodbye = match reason {
    :full => prose.warren_full
    :draining => prose.warren_closing
    :idle => prose.dozed_off
    :too_long | :stopped(_) | :closed | :aborted => return
  }

  _ = Net.write(socket, "{goodbye}\n")
}
