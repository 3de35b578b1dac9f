// briars --listen HOST:PORT [--speed N]
//
// Serves Anywhere but the Briars, a bluffing game, to plain line-by-line clients.

import cli
import net
import tasks
import server/listener
import ./hub { Hub }
import ./talk

data Options is cli.Cli {
  listen: net.Address,  // where players connect
  speed: Speed = 1,     // how many of the game's seconds pass in a real one
}

type Speed = Int where 1 <= it <= 100

fn main() {
  Options { listen: address, speed } = cli.read<Options>("briars")
  with Hub = hub.new() {
    has_listened = listener.serve(
      address.host,
      address.port,
      talk.options,
      port => Console.line("listening on {address.line_with_port(port)}"),
      connection => talk.handle_connection(edit connection),
      talk.send_goodbye,
      background: () => hub.keep_time(1s / speed),
    )
    if not has_listened { tasks.quit(1) }
  }
}
