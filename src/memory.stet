// What a connection does when it runs out of memory. src/large_reply.stet keeps that rare.
import net
import ./refusal { busy }
import ./reply

// This is written out in advance, since there may be no memory to write it when it's needed.
const busy_reply = reply.refused(busy)

pub fn say_busy(socket: net.Conn) { _ = Net.write(socket, busy_reply) }

// A task that runs out of memory is stopped, and then only its cleanups run.
unique type OwedReply { socket: net.ConnId } cleanup hang_up_busy(socket)

// The listener resets a stopped task's connection, so this closes it properly first.
fn hang_up_busy(socket: net.ConnId) {
  say_busy(socket)
  Net.shutdown(socket)
}

// Answers `busy` if the connection's task is stopped during `work`, which mustn't save or send.
pub fn busy_if_stopped<R, E>(socket: net.ConnId, work: fn() -> R fails E) -> R {
  owed = OwedReply { socket }
  outcome = work() catch e {
    owed.cancel_cleanup()
    fail e
  }

  owed.cancel_cleanup()
  outcome
}
