// Sends listings and cycles, which are held whole until their clients have read them. A client may
// stop reading, so together they get only a part of the memory.
//
// A small one is just sent. A large listing goes through these steps, and holds its place at each
// until it has been read:
//
// 1. **The express pool** keeps listings quick while few are unread. If the most that this one
//    could come to fits there, it's sent at the usual pace, and skips the other steps.
// 2. **The line** keeps room for edits while memory is short. A listing waits for its turn, and its
//    client is hurried, so that stalled ones soon make way. With memory to spare, it needs no turn.
// 3. **The overflow pool** keeps room for previews that have yet to connect, however empty the
//    server is now. A listing is built, and waits until its real size fits there.
//
// A large cycle only tries the first step.
//
// The listener's `reserve_memory` won't do. It refuses a client that has closed its sending side,
// and lets replies take the room that edits and previews need.
import runtime
import tasks
import server/listener { Connection, EndReason }
import server/slots
import ./refusal { Refusal }
import ./reply

const max_small_size = 64 << 10  // A reply of this size fits in its connection's own allowance.

pub fn send_listing(
  edit connection: Connection,
  max_size: Size,
  build: concurrent fn() -> Text fails Refusal,
) {
  if max_size <= max_small_size { return connection.send(build()) }

  express = Pool.express.hold(max_size, 0s, () => connection.send(build_when_room(build)))
  if express is :sent { return }

  pass_the_line(pace => send_from_overflow(edit connection, pace, build))
}

// If a large cycle waited its turn, it would hold its names' memory meanwhile. So it's cut instead.
pub fn send_cycle(edit connection: Connection, take cycle: Refusal) {
  require cycle.reason is :cycle

  if cycle.detail.size > max_small_size {
    size = 2 * cycle.detail.size  // The refusal and its reply are both held.
    if Pool.express.hold(size, 0s, () => connection.send(reply.refused(cycle))) is :sent { return }
    cycle.abridge_cycle()
  }

  connection.send(reply.refused(cycle))
}

// ## The parts of the memory

// Each is the server's limit divided by this number.
table Share     | divisor: Size {
  express_pool  | 32
  overflow_pool | 5
  spare_below   | 8   // There's memory to spare while less than this is in use.
  line_up_to    | 2   // The line may bring the use up to this. A large edit fails at two thirds.
  line_at_least | 32  // It has this much even if that's all in use, so that it keeps moving.
}

fn Share.size(self) -> Size { (runtime.read(:memory_limit) else Size.largest()) / @divisor }

fn memory_in_use() -> Size { runtime.read(:memory) else 0 }  // A scene doesn't count its memory.

// ## The pools

table Pool | share: Share {
  express  | :express_pool
  overflow | :overflow_pool
}

type Attempt = sent | no_room

// Holds this many of the pool's bytes while it calls `send`, if they come free in time.
fn Pool.hold<E>(self, size: Size, timeout: Duration, send: fn() fails E) -> Attempt {
  outcome = slots.run_when_free_by_size(@name, size, @share.size(), timeout, send)
  if outcome is none { :no_room } else { :sent }
}

// A listing's size is only known once it's built. If it doesn't fit, it's dropped while it waits,
// and then begins again.
fn send_from_overflow(
  edit connection: Connection,
  pace: Pace,
  build: concurrent fn() -> Text fails Refusal,
) {
  listing = build_when_room(build)
  size = listing.size
  if Pool.overflow.hold(size, 0s, () => pace.send(edit connection, listing)) is :sent { return }

  _ = take listing
  again = Pool.overflow.hold(size, forever, () => {
    new_pace = Pace.now()
    new_pace.send(edit connection, build_when_room(build))
  })

  if again is :no_room { fail EndReason.full }
}

// ## The line

const turn_size = 8 << 20  // About the size of the largest listings.

fn turns_at_once() -> Int {
  max(Share.line_up_to.size() - memory_in_use(), Share.line_at_least.size()).ceil_div(turn_size)
}

// Calls `send` once, with the listing's pace. Only a hurried listing is sent during its turn, since
// any other could hold up the line for minutes.
fn pass_the_line<E>(send: fn(Pace) fails E) {
  var pace = Pace.now()
  if pace is :hurried {
    pace = slots.run_when_free("line", () => turns_at_once(), forever, () => {
      at_its_turn = Pace.now()
      if at_its_turn is :hurried { send(:hurried) }
      at_its_turn
    }) else fail EndReason.full
  }

  if pace is :usual { send(:usual) }
}

// ## How long a client may pause

// At the usual pace, a client may read nothing for the listener's minute.
type Pace = usual | hurried

// A hurried client that has taken more than the system's buffers hold is reading, so it may then
// pause for longer.
const system_buffers_size = 512 << 10
const first_hurried_pause = 2s
const later_hurried_pause = 8s

// A listing keeps this answer until it has had to wait, whether for its turn or for the overflow
// pool. It asks before it's built, so that its own memory isn't counted.
fn Pace.now() -> Pace {
  if memory_in_use() < Share.spare_below.size() { :usual } else { :hurried }
}

fn Pace.send(self, edit connection: Connection, listing: [u8]) {
  if self is :usual { return connection.send(listing) }

  start = listing.first_items(system_buffers_size)
  connection.write_timeout = first_hurried_pause
  connection.send(start)
  connection.write_timeout = later_hurried_pause
  connection.send(listing[start.size..])
  connection.write_timeout = none
}

// ## Building

const max_wait_for_room = 30s
const time_between_tries = 500ms

// A server that has less memory than its site needs may have no room until another listing is read.
fn build_when_room(build: concurrent fn() -> Text fails Refusal) -> Text {
  deadline = Clock.monotonic() + max_wait_for_room
  loop {
    return tasks.isolated(() => build()) catch tasks.StopReport(stop) {
      if stop.reason is not :memory { fail EndReason.aborted }
      if Clock.monotonic() > deadline or tasks.sleep(time_between_tries) is not :woke {
        fail EndReason.full
      }

      continue
    }
  }
}
