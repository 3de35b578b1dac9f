// briars --listen HOST:PORT [--speed N]
//
// Serves Anywhere but the Briars, a bluffing game, to plain line-by-line clients.

import cli
import net
import tasks
import server/listener
import ./hub { Hub }
import ./mind
import ./news
import ./skulk
import ./talk
import ./turn
import ./warren

data Options is cli.Cli {
  listen: net.Address,  // where players connect
  speed: Speed = 1,     // how many of the game's seconds pass in a real one
}

type Speed = Int where 1 <= it <= 100

// A story reaches a fox only by a throw, a rumour or a meeting, and those come only from a player's
// own move or from the clock. Each function that's let off here has its own claims, or calls one
// that does.
claim never uses mind.Mind.hear except [
  skulk.Skulk.watch,
  skulk.Skulk.plant,
  skulk.Skulk.swap_stories,
]

claim never uses skulk.Skulk.watch except [turn.plead, turn.react]
claim never uses skulk.Skulk.plant except [warren.Warren.tick]
claim never uses skulk.Skulk.swap_stories except [warren.Warren.tick]
claim never uses turn.pass_time except [warren.Warren.tick]
claim never uses turn.land except [turn.plead]
claim never uses turn.plead except [warren.Warren.play, turn.pass_time]
claim never uses turn.react except [warren.Warren.play, turn.pass_time]
claim never uses warren.Warren.play except [hub.Seat.play]
claim never uses warren.Warren.tick except [hub.keep_time]
claim never uses warren.Warren.leave except [hub.leave]
claim never uses hub.Seat.play except [talk.play]

// Only a taunt is told to everyone.
claim never uses news.Post.announce except [turn.react]

fn main() {
  Options { listen: address, speed } = cli.read<Options>("briars")
  with Hub = hub.new(1s / speed) {
    has_listened = listener.serve(
      address.host,
      address.port,
      talk.options,
      port => Console.line("listening on {address.line_with_port(port)}"),
      connection => talk.handle_connection(edit connection),
      talk.send_goodbye,
      background: hub.keep_time,
    )
    if not has_listened { tasks.quit(1) }
  }
}
