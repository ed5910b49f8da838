// What a connection does when the server is short of memory.
import net
import runtime
import tasks
import server/listener
import server/slots
import ./refusal { busy, Refusal }
import ./reply

// This is written out in advance, since there may be no memory to write it when it's needed.
const busy_reply = reply.refused(busy)

pub fn say_busy(socket: net.Conn) { _ = Net.write(socket, busy_reply) }

// A task that runs out of memory is stopped, and then only its cleanups run.
unique type OwedReply { socket: net.ConnId } cleanup hang_up_busy(socket)

// The listener resets a stopped task's connection, so this closes it properly first.
fn hang_up_busy(socket: net.ConnId) {
  say_busy(socket)
  Net.shutdown(socket)
}

// Answers `busy` if the connection's task is stopped during `work`, which mustn't save or send.
pub fn busy_if_stopped<R, E>(socket: net.ConnId, work: fn() -> R fails E) -> R {
  owed = OwedReply { socket }
  outcome = work() catch e {
    owed.cancel_cleanup()
    fail e
  }

  owed.cancel_cleanup()
  outcome
}

// ## Large replies
// One is held until its client has read it, so together they get only a part of the memory. The
// listener's `reserve_memory` won't do. It refuses a client that has closed its sending side, and
// lets replies take the room that edits and previews need.

const max_small_size = 64 << 10  // A reply of this size fits in its connection's share.
const slot_size = 8 << 20        // About the size of the largest listings.
const max_wait_for_room = 30s

fn limit() -> Size { runtime.read(:memory_limit) else Size.largest() }

fn used() -> Size { runtime.read(:memory) else 0 }  // A scene doesn't count its memory.

fn has_memory_to_spare() -> Bool { used() < limit() / 8 }

// Calls `send` and returns true, unless that would leave too many large replies unread.
fn send_if_room<E>(size: Size, send: fn() fails E) -> Bool {
  slots.run_when_free_by_size("large replies", size, limit() / 32, 0s, send) is not none
}

// If a large cycle waited its turn, it would hold its names' memory meanwhile. So it's cut instead.
pub fn send_cycle(edit connection: listener.Connection, take cycle: Refusal) {
  require cycle.reason is :cycle

  size = cycle.detail.size
  if size > max_small_size {
    if send_if_room(2 * size, () => connection.send(reply.refused(cycle))) { return }
    cycle.abridge_cycle()
  }

  connection.send(reply.refused(cycle))
}

pub fn send_listing(
  edit connection: listener.Connection,
  max_size: Size,
  build: concurrent fn() -> Text fails Refusal,
) {
  if max_size <= max_small_size { return connection.send(build()) }
  if send_if_room(max_size, () => connection.send(build_when_room(build))) { return }
  if not has_memory_to_spare() and send_in_turn(edit connection, build) { return }
  send_within_share(edit connection, build)
}

// Waits in line. If there's memory to spare by its turn, it sends nothing and returns false, since
// a client that isn't hurried would hold up the line.
fn send_in_turn(
  edit connection: listener.Connection,
  build: concurrent fn() -> Text fails Refusal,
) -> Bool {
  slots.run_when_free("hurried listings", () => hurried_slots(), forever, () => {
    if has_memory_to_spare() { return false }
    send_within_share(edit connection, build)
    true
  }) else fail listener.EndReason.full
}

// There are only a few once half of the memory is used, since a large edit has no room at two
// thirds.
fn hurried_slots() -> Int { max(limit() / 2 - used(), limit() / 32).ceil_div(slot_size) }

// Even in an empty server, listings have to leave room for a full house to come after them. One's
// size is only known once it's built, so if it doesn't fit, it's dropped while it waits.
fn send_within_share(
  edit connection: listener.Connection,
  build: concurrent fn() -> Text fails Refusal,
) {
  listing = begin_listing(build)
  size = listing.reply.size
  if run_in_share(size, 0s, () => listing.send(edit connection)) { return }

  _ = take listing
  if not run_in_share(size, forever, () => begin_listing(build).send(edit connection)) {
    fail listener.EndReason.full
  }
}

fn run_in_share<E>(size: Size, timeout: Duration, send: fn() fails E) -> Bool {
  slots.run_when_free_by_size("unread listings", size, limit() / 5, timeout, send) is not none
}

type Listing { reply: Text, is_hurried: Bool }

fn begin_listing(build: concurrent fn() -> Text fails Refusal) -> Listing {
  is_hurried = not has_memory_to_spare()  // This comes first, so that its own memory isn't counted.
  Listing { reply: build_when_room(build), is_hurried }
}

// A client that has taken more than the system's buffers hold is reading, so it may pause longer.
fn Listing.send(self, edit connection: listener.Connection) {
  bytes = @reply.bytes
  if not @is_hurried { return connection.send(bytes) }

  start = bytes.first_items(512 << 10)
  connection.write_timeout = 2s
  connection.send(start)
  connection.write_timeout = 8s
  connection.send(bytes[start.size..])
  connection.write_timeout = none
}

// A server that has less memory than its site needs may have no room until another listing is read.
fn build_when_room(build: concurrent fn() -> Text fails Refusal) -> Text {
  deadline = Clock.monotonic() + max_wait_for_room
  loop {
    return tasks.isolated(() => build()) catch tasks.StopReport(stop) {
      if stop.reason is not :memory { fail listener.EndReason.aborted }
      if Clock.monotonic() > deadline or tasks.sleep(500ms) is not :woke {
        fail listener.EndReason.full
      }

      continue
    }
  }
}
