// Handles one connection. An edit is confirmed, and seen by others, only once it's on disk.
import error
import net
import tasks
import server/listener
import server/rules
import ./large_reply
import ./memory { busy_if_stopped }
import ./preview { Preview }
import ./protocol { Request, Step }
import ./queries
import ./refusal { Refusal, unsaved, unsure }
import ./reply
import ./state { database }

const max_line_size = 512 << 10  // This is enough for as many words as a WATCH may have.
const line_too_long = Refusal(:long, "a line can have {max_line_size} bytes")

pub const options: listener.Options = listener.Options {
  idle_timeout: 1h,  // A person may be typing the commands.
  request_read_timeout: 30s,
  shutdown_timeout: 4s,
  files_per_connection: 0,
  memory_per_connection: 1 << 20,  // A stalled preview of 5,000 names was measured at 800 KB.
}

pub fn handle_connection(edit connection: listener.Connection) {
  var watching: Preview? = none
  loop {
    send_news(edit connection, edit watching)

    // Replies mustn't be held back while later edits are saved. Writing is also the only way to
    // learn that a client has gone, which stops the edits that it sent ahead.
    connection.flush()
    connection.mark_idle()  // A shutdown doesn't wait for a connection that is between requests.
    answer_next_request(edit connection, edit watching) catch Refusal(refusal) {
      if refusal.reason is :cycle {
        large_reply.send_cycle(edit connection, refusal)
        continue
      }

      connection.send(reply.refused(refusal))

      // The client may be speaking another protocol, so its later lines mustn't run as commands.
      if refusal.reason is :unknown { return }
    }
  }
}

fn send_news(edit connection: listener.Connection, edit watching: Preview?) {
  edit current = watching else return
  patch = current.catch_up(database.state()) catch _ {
    connection.send(reply.gone(current.theme))
    watching = none
    return
  }

  if patch.is_empty() { return }
  reply.write_lines("PATCH", patch.size, i => current.line(patch[i]), text => connection.send(text))
}

// Returns none if there may be news for the preview before a whole line has arrived.
fn read_line_or_news(edit connection: listener.Connection, watching: Preview?) -> List<u8>? {
  // A preview may only listen. TCP keepalive drops a dead one.
  connection.idle_timeout = if watching is none { options.idle_timeout } else { forever }
  current = watching else return connection.read_line(max_line_size)
  news = database.watch(state => current.has_news(state)) catch failure {
    Log.line("can't watch for edits: {failure}")
    fail listener.EndReason.aborted
  }

  connection.read_line_or(max_line_size, news.key, () => news.is_due())
}

fn read_request(edit connection: listener.Connection, watching: Preview?) -> Request? {
  line = try read_line_or_news(edit connection, watching)?.utf8_lossy()
  if line.is_blank() { none } else { protocol.parse(line) }
}

fn answer_next_request(edit connection: listener.Connection, edit watching: Preview?) {
  socket = connection.socket
  request = busy_if_stopped(socket, () => read_request(edit connection, watching)) else return
  match take request {
    :change(steps) => {
      save(steps)
      connection.send(reply.ok)
    }
    :query(query) => {
      size = queries.max_reply_size(database.state(), query)
      large_reply.send_listing(edit connection, size, () => queries.run(database.state(), query))
    }
    :watch(theme, words) => {
      fresh = busy_if_stopped(socket, () => preview.open(database.state(), theme, words))

      // These are freed first, since the client may be slow to read the reply.
      _ = take words
      watching = none
      reply.write_lines("OK", fresh.size(), at => fresh.line(at), text => connection.send(text))
      watching = fresh
    }
  }
}

// The edit is isolated, so that running out of memory doesn't stop this task too.
fn save(steps: [Step]) {
  tasks.isolated(
    () => database.change(rules.no_caller(), (state, _) => state.apply(steps))
  ) catch e {
    match e {
      Refusal(refusal) => fail refusal
      error.Error(failure) => {
        Log.line("can't save an edit: {failure}")
        if not failure.had_no_effect() { fail unsure }
        if failure.cause is :no_memory { fail listener.EndReason.full }
        fail unsaved
      }
      tasks.StopReport(stop) => {
        if stop.reason is not :memory { fail listener.EndReason.aborted }
        if stop.had_side_effect { fail unsure }
        fail listener.EndReason.full
      }
    }
  }
}

pub fn send_goodbye(socket: net.Conn, reason: listener.EndReason) {
  match reason {
    :full => memory.say_busy(socket)
    :too_long => _ = Net.write(socket, reply.refused(line_too_long))
    :draining | :idle | :stopped(_) | :closed | :aborted => {}
  }
}
