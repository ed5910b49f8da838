// What a connection does when the server is short of memory.
import net
import runtime
import tasks
import server/listener
import server/slots
import ./refusal { Refusal }

pub fn say_busy(socket: net.Conn) {
  _ = Net.write(socket, "ERR busy the server has no room for this connection\n")
}

// A task that runs out of memory is stopped, and then only its cleanups run.
unique type OwedReply { socket: net.ConnId } cleanup hang_up_busy(socket)

// The listener resets a stopped task's connection, so this closes it properly first.
fn hang_up_busy(socket: net.ConnId) {
  say_busy(socket)
  Net.shutdown(socket)
}

// Answers `busy` if the connection's task is stopped during `work`, which mustn't save or send.
pub fn busy_if_stopped<R, E>(socket: net.ConnId, work: fn() -> R fails E) -> R {
  owed = OwedReply { socket }
  outcome = work() catch e {
    owed.cancel_cleanup()
    fail e
  }

  owed.cancel_cleanup()
  outcome
}

// ## Listings

const max_small_size = 64 << 10  // A listing of this size fits in its connection's share.
const crowded_write_timeout = 4s
const max_wait_for_room = 30s

// A large listing is held until its client has read it, so together they get a fixed part of the
// memory. The first few have the usual time to be read. The rest wait in line and have less, so
// that the line keeps moving.
//
// The listener's `reserve_memory` won't do. It refuses a client that has closed its sending side,
// and lets listings take the room that edits and previews need.
pub fn send_listing(
  edit connection: listener.Connection,
  max_size: Size,
  build: concurrent fn() -> Text fails Refusal,
) {
  if max_size <= max_small_size { return connection.send("{build()}\n") }

  limit = runtime.read(:memory_limit) else Size.largest()
  sent = slots.run_when_free_by_size("first listings", max_size, limit / 32, 0s, () => {
    connection.send(build_when_room(build))
  })

  if sent is not none { return }

  slots.run_when_free_by_size("other listings", max_size, limit / 8, forever, () => {
    reply = build_when_room(build)
    connection.write_timeout = crowded_write_timeout
    connection.send(reply)
    connection.write_timeout = none
  }) else fail listener.EndReason.full
}

// A server that has less memory than its site needs may have no room until another listing is read.
fn build_when_room(build: concurrent fn() -> Text fails Refusal) -> Text {
  deadline = Clock.monotonic() + max_wait_for_room
  loop {
    return tasks.isolated(() => "{build()}\n") catch tasks.StopReport(stop) {
      if stop.reason is not :memory { fail listener.EndReason.aborted }
      if Clock.monotonic() > deadline or tasks.sleep(500ms) is not :woke {
        fail listener.EndReason.full
      }

      continue
    }
  }
}
