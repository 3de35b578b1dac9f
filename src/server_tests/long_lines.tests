// Lines of over 256 bytes.
import server/scenarios { wait, write_bytes }
import ../main { elapsed, join, receive, send, send_and_wait, wait_until, with_server }

with scenarios

const too_long = "That line was too long.\n"

test "a line may have 256 bytes, and a longer one costs neither the name nor the carrots" {
  with_server(() => {
    ending = each("", "\r")
    _ = receive("a")
    expect send("a", "x".repeat(300) + ending) == too_long
    home = join("a", "Hazel")
    _ = send_and_wait("a", "raid manor 10", 5s)
    _ = send("a", "beg {home}\nbolt")
    expect send("a", "who".pad_end(256) + ending) == "Hazel            10 carrots\n"
    expect send("a", "who".pad_end(257) + ending) == too_long
    expect send("a", "look").starts_with("You're free to roam. You have 10 carrots.")
    expect send("b", "Hazel").contains("has that name")
  })
}

test "neither end of a long line is played" {
  with_server(() => {
    home = join("a", "Hazel")
    wait_until(1s)
    _ = send("a", "raid manor 10")
    wait_until(10s)
    expect receive("a").starts_with("SNAP!")
    expect send("a", "beg scree".pad_end(200_000) + "quit") == too_long
    wait_until(15s)
    expect send("a", "look").starts_with("Reynard is waiting for you to beg, boast or shrug (21s).")
    expect send("a", "beg {home}\nbolt").contains("You bring home 10 carrots")
  })
}

test "news arrives while a long line is unfinished" {
  with_server(() => {
    _ = join("a", "Hazel")
    wait_until(1s)
    _ = send("a", "raid manor 10")
    wait_until(10s)
    expect write_bytes("a", "x".repeat(300), 1s).contains("SNAP!")
    expect receive("a", 30s).contains("flings you")
    expect elapsed().seconds() == 36
    wait_until(70s)
    expect not receive("a").contains("too long")
    expect send("a", "quit") == too_long
    expect send("a", "look").starts_with("You're free to roam.")
  })
}

test "a player keeps its place in a full warren, however slowly it sends a long line" {
  with_server(() => {
    _ = join("a", "Hazel")
    for i in 1..200 {
      _ = join("client-{i}", "bun{Char(u8(97 + i / 26))}{Char(u8(97 + i % 26))}")
    }

    for piece in ["x", "x".repeat(300), "x"] {
      _ = write_bytes("a", piece, 1s)
      wait(2m)
      expect receive("latecomer") == "The warren is full. Try again later.\n"
    }

    expect send("a", "") == too_long
  })
}

test "a browser can't get its lines played by opening with a long URL" {
  with_server(() => {
    _ = write_bytes("a", "POST /" + "x".repeat(each(300, 100_000)), 1s)
    expect write_bytes("a", " HTTP/1.1\r\n\r\nHazel\n", 1s).is_closed()
  })
}

type Word = who | help | dig | quit
type LineByte = u8 where it != '\n'

// The client makes a `pause` between two pieces of one line.
type Piece = word(Word) | run(LineByte, count: u8) | spaces(u16) | pad_to_limit | cr | pause

// Sends a line in pieces. Returns it without its ending, and all that has arrived meanwhile.
fn send_pieces(connection: Str, pieces: [Piece]) -> (List<u8>, Text) {
  var line = List<u8>(), sent = 0, replies = ""
  for piece in pieces {
    match piece {
      :word(word) => line.extend(word.name)
      :run(byte, count) => line.grow_by(count, byte)
      :spaces(count) => line.grow_by(count, ' ')
      :pad_to_limit => line.grow_to(max(line.size, 256), ' ')
      :cr => line.push('\r')
      :pause => {
        replies += write_bytes(connection, line[sent..], 100ms).bytes().utf8_lossy()
        sent = line.size
      }
    }
  }

  replies += write_bytes(connection, concat([line[sent..], "\n"]), 1s).bytes().utf8_lossy()
  (copy (line.strip_suffix("\r") else line), replies)
}

test "whatever a line holds and however it arrives, only quit takes a rabbit out of the game" (
  lines: [[Piece; 6]; 2],
) {
  with_server(() => {
    home = join("a", "Hazel")
    _ = send_and_wait("a", "raid manor 10", 5s)
    _ = send("a", "beg {home}\nbolt")
    for pieces in lines {
      (line, replies) = send_pieces("a", pieces)
      if line.size > 256 {
        expect replies == too_long
      } else if replies == "You slip away under the hedge.\n" {
        expect line.contains("quit")
        return
      } else {
        expect replies != "" and not replies.contains(too_long)
      }

      expect send("a", "who") == "Hazel            10 carrots\n"
    }
  })
}

test "whatever a long line holds and however it arrives, a name can still follow it" (
  pieces: [Piece; 6],
) {
  with_server(() => {
    _ = receive("a")
    (_, replies) = send_pieces("a", pieces[..] + [:pad_to_limit, :word(:quit)])
    expect replies == too_long
    expect send("a", "Hazel").starts_with("Welcome, Hazel.")
  })
}
