// Handles one player's connection.
import net
import server/listener
import ./command
import ./hub { Seat }
import ./prose

const max_line_size = 256
const max_players = 200
const max_silence = 30m  // Before a player has given a name, the listener allows just a minute.

pub const options: listener.Options = listener.Options {
  max_connections: max_players,
  files_per_connection: 0,
  memory_per_connection: 256 << 10,
  shutdown_timeout: 4s,
}

pub fn handle_connection(edit connection: listener.Connection) {
  say(edit connection, prose.greeting)
  if ask_name(edit connection) is some(seat) {
    connection.idle_timeout = max_silence
    play(edit connection, seat)
  }
}

// Returns none if the player quits first.
fn ask_name(edit connection: listener.Connection) -> Seat? {
  loop {
    connection.mark_idle()
    line = connection.read_line(max_line_size) catch :too_long {
      connection.skip_line()
      say(edit connection, prose.too_long)
      continue
    }

    match command.parse_name(line.utf8_lossy()) {
      none => say(edit connection, prose.bad_name())
      some(name) if name == "Help" => say(edit connection, "{prose.help}\n\n{prose.greeting}")
      some(name) if name == "Quit" => {
        say(edit connection, prose.farewell)
        return none
      }
      some(name) => {
        return hub.join(name) else {
          say(edit connection, prose.name_taken)
          continue
        }
      }
    }
  }
}

fn play(edit connection: listener.Connection, seat: Seat) {
  // A rabbit's move is the one on the latest line that its own player sent.
  claim before Seat.play(mover, move) {
    mover.name == seat.name and last command.parse returned :play(typed) and typed == move
  }

  claim before command.parse(text) {
    last listener.Connection.read_line_or returned some(line) and text == line.utf8_lossy()
  }

  // A line that's too long is dropped as it arrives, since `skip_line` would hold up the news.
  var is_too_long = false
  loop {
    mail = seat.take_mail()
    connection.send(mail.text)
    if mail.has_overflowed { return say(edit connection, prose.fell_behind) }

    connection.mark_idle()
    input = connection.read_line_or(
      max_line_size,
      seat.mail_signal(),
      () => seat.has_mail(),
    ) catch :too_long {
      connection.skip(connection.buffered().find_or_end('\n'))
      is_too_long = true
      continue
    }

    line = input else continue
    if is_too_long {
      say(edit connection, prose.too_long)
      is_too_long = false
      continue
    }

    // People mistype, so a line that isn't a command doesn't end the connection.
    typed = command.parse(line.utf8_lossy()) catch mistake {
      say(edit connection, prose.of_mistake(mistake))
      continue
    }

    match typed {
      :play(move) => seat.play(move)
      :help => say(edit connection, prose.help)
      :quit => return say(edit connection, prose.farewell)
    }
  }
}

fn say(edit connection: listener.Connection, text: Str) { connection.send("{text}\n") }

pub fn send_goodbye(socket: net.Conn, reason: listener.EndReason) {
  goodbye = match reason {
    :full => prose.warren_full
    :draining => prose.warren_closing
    :idle => prose.dozed_off
    :too_long | :stopped(_) | :closed | :aborted => return
  }

  _ = Net.write(socket, "{goodbye}\n")
}
