// The state that all connections share: the game, and what each player has yet to be sent.
import shared_state { SharedState, Table, Tx, Visitor }
import tasks
import ./command { Move }
import ./news { Post }
import ./prose
import ./warren { Warren }

const max_outbox_size = 64 << 10
const mail_arrived = tasks.Notify.new()
const clock_ticked = tasks.Notify.new()

pub shared port Hub = SharedState<State>

// The warren is frozen so that collecting mail, the commonest change, doesn't copy every rabbit.
pub type State {
  warren: Frozen<Warren> = Frozen.of(Warren.new()),
  outboxes: Table<Text, Outbox> = Table(),
  second: Duration,          // how long one of the game's seconds really lasts
  next_tick: MonotonicTime,  // when the next one is due, which is past if the server was held up
}

// A player whose outbox has overflowed is disconnected once its text has been sent.
pub data Outbox { text: Text = "", has_overflowed: Bool = false }

fn State.visit_tables(edit self, edit visitor: Visitor) { @outboxes.visit(edit visitor) }

pub fn new(second: Duration) -> SharedState<State> {
  shared_state.new(State { second, next_tick: Clock.monotonic() + second }, State.visit_tables)
}

// A player's place in the game. It's given up however the connection ends.
pub unique type Seat { pub readonly name: Text } cleanup leave(name)

// Returns none if the name is taken.
pub fn join(name: Str) -> Seat? {
  wait_for_clock()  // The welcome may say how long the foxes will remember the name.
  has_joined = shared_state.change(Hub, (state, tx) => {
    // The welcome needs an outbox to go in. A name that's taken has one already, and keeps it.
    if not state.outboxes.has(name) { state.outboxes.put(name, Outbox {}) }
    state.apply(edit tx, (warren, post) => warren.join(edit post, name))
  })

  if has_joined { Seat { name } } else { none }
}

fn leave(name: Str) {
  claim before Warren.leave(_, gone) { gone == name }

  shared_state.change(Hub, (state, _) => {
    state.warren.edit_value(warren => warren.leave(name))
    state.outboxes.remove(name)
  })
}

pub fn Seat.play(self, move: Move) {
  claim before Warren.play(name: mover, move: made) { mover == @name and made == move }

  if move.starts_a_wait() { wait_for_clock() }
  shared_state.change(Hub, (state, tx) => {
    state.apply(edit tx, (warren, post) => warren.play(edit post, @name, move))
  })
}

// Keeps the game's clock in step with the real one, and catches up if it's ever held back. A panic
// here ends the server, which is better than leaving captives in a game whose clock has stopped.
pub fn keep_time() {
  while tasks.sleep(max(next_tick() - Clock.monotonic(), 0s)) is :woke {
    shared_state.change(Hub, (state, tx) => {
      state.apply(edit tx, (warren, post) => warren.tick(edit post))
      state.next_tick += state.second
      tx.wake_all(clock_ticked)
    })
  }
}

fn next_tick() -> MonotonicTime { shared_state.read(Hub, state => state.next_tick) }

// Returns once all the time up to now has passed in the game, or the connection is ending. It
// leaves the ticking to `keep_time`, so that it doesn't run out a captive whose plea is about to be
// read.
fn wait_for_clock() {
  now = Clock.monotonic()
  _ = clock_ticked.wait_until(forever, () => now < next_tick())
}

pub fn Seat.mail_signal(self) -> tasks.Notify { mail_arrived.derive_from_text(@name) }

pub fn Seat.has_mail(self) -> Bool {
  shared_state.read(Hub, state => state.outboxes.at(@name) != Outbox {})
}

pub fn Seat.take_mail(self) -> Outbox {
  shared_state.change(Hub, (state, _) => replace(edit state.outboxes.at_to_edit(@name), Outbox {}))
}

// Applies a rule to the warren, delivers the news that it posts, and returns its result.
fn State.apply<R: Owned>(
  edit self,
  edit tx: Tx,
  rule: nonblocking fn(edit Warren, edit Post) -> R,
) -> R {
  var post = Post.new()
  outcome = @warren.edit_value(warren => rule(edit warren, edit post))
  @deliver(edit tx, post)
  outcome
}

fn State.deliver(edit self, edit tx: Tx, post: Post) {
  for letter in post.letters {
    text = prose.of_news(letter.news)
    match letter.to {
      :player(name) => @deliver_to(edit tx, name, text)
      :everyone => for name in @outboxes.keys() { @deliver_to(edit tx, name, text) }
    }
  }
}

fn State.deliver_to(edit self, edit tx: Tx, name: Str, text: Str) {
  @outboxes.at_to_edit(name).add(text)
  tx.wake_all(mail_arrived.derive_from_text(name))
}

fn Outbox.add(edit self, text: Str) {
  if @text.size + text.size >= max_outbox_size { @has_overflowed = true }
  if not @has_overflowed { @text.add("{text}\n") }
}

test "an outbox that overflows takes nothing more, so a player never reads past a gap" {
  var outbox = Outbox {}
  for text in ["first", "x".repeat(max_outbox_size), "last"] { outbox.add(text) }
  expect outbox == Outbox { text: "first\n", has_overflowed: true }
}
