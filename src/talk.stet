// Handles one connection. An edit is confirmed, and seen by others, only once it's on disk.
import error
import net
import tasks
import server/listener
import server/rules
import ./memory { busy_if_stopped }
import ./preview { Preview }
import ./protocol { Request, Step }
import ./queries
import ./refusal { Refusal }
import ./state { database }

const max_line_size = 512 << 10  // This is enough for as many words as a WATCH may have.
const piece_size = 15_000

pub const options: listener.Options = listener.Options {
  idle_timeout: 1h,  // A person may be typing the commands.
  request_read_timeout: 30s,
  shutdown_timeout: 4s,
  files_per_connection: 0,
  memory_per_connection: 1 << 20,  // A stalled preview of 5,000 names was measured at 800 KB.
}

pub fn handle_connection(edit connection: listener.Connection) {
  var watching: Preview? = none
  loop {
    send_news(edit connection, edit watching)

    // Replies mustn't be held back while later edits are saved. Writing is also the only way to
    // learn that a client has gone, which stops the edits that it sent ahead.
    connection.flush()
    connection.mark_idle()  // A shutdown doesn't wait for a connection that is between requests.
    answer_next_request(edit connection, edit watching) catch Refusal(refusal) {
      // The client may be speaking another protocol, so its later lines mustn't run as commands.
      if refusal.reason is :unknown { return connection.send("{refusal.line()}\n") }
      memory.send_refusal(edit connection, refusal)
    }
  }
}

fn send_news(edit connection: listener.Connection, edit watching: Preview?) {
  edit current = watching else return
  patch = current.catch_up(database.state()) catch _ {
    connection.send("GONE {current.theme}\n")
    watching = none
    return
  }

  if not patch.is_empty() {
    send_lines(edit connection, "PATCH", patch.size, i => current.line(patch[i]))
  }
}

// Writes a piece at a time, so that a client that stops reading has only one piece in memory.
fn send_lines(
  edit connection: listener.Connection,
  heading: Str,
  count: Size,
  line_at: fn(Size) -> Text,
) {
  var piece = "{heading} {count}\n"
  for i in 0..count {
    if piece.size >= piece_size {
      connection.send(piece)
      piece.clear()
    }

    piece.add("{line_at(i)}\n")
  }

  connection.send(piece)
}

// Returns none if there may be news for the preview before a whole line has arrived.
fn read_line_or_news(edit connection: listener.Connection, watching: Preview?) -> List<u8>? {
  // A preview may only listen. TCP keepalive drops a dead one.
  connection.idle_timeout = if watching is none { options.idle_timeout } else { forever }
  current = watching else return connection.read_line(max_line_size)
  news = database.watch(state => current.has_news(state)) catch failure {
    Log.line("can't watch for edits: {failure}")
    fail listener.EndReason.aborted
  }

  connection.read_line_or(max_line_size, news.key, () => news.is_due())
}

fn read_request(edit connection: listener.Connection, watching: Preview?) -> Request? {
  line = try read_line_or_news(edit connection, watching)?.utf8_lossy()
  if line.is_blank() { none } else { protocol.parse(line) }
}

fn answer_next_request(edit connection: listener.Connection, edit watching: Preview?) {
  socket = connection.socket
  request = busy_if_stopped(socket, () => read_request(edit connection, watching)) else return
  match take request {
    :change(steps) => connection.send("{save(steps)}\n")
    :query(query) => {
      max_size = queries.max_reply_size(database.state(), query)
      memory.send_listing(edit connection, max_size, () => queries.run(database.state(), query))
    }
    :watch(theme, words) => {
      fresh = busy_if_stopped(socket, () => preview.open(database.state(), theme, words))

      // These are freed first, since the client may be slow to read the reply.
      _ = take words
      watching = none
      send_lines(edit connection, "OK", fresh.size(), at => fresh.line(at))
      watching = fresh
    }
  }
}

const unsure = "ERR unsure the edit may or may not have been saved"

// Returns the reply. The edit is isolated, so that running out of memory doesn't stop this task
// too.
fn save(steps: [Step]) -> Text {
  tasks.isolated(
    () => database.change(rules.no_caller(), (state, _) => state.apply(steps))
  ) catch e {
    match e {
      Refusal(refusal) => fail refusal
      error.Error(failure) => {
        Log.line("can't save an edit: {failure}")
        if not failure.had_no_effect() { return unsure }
        if failure.cause is :no_memory { fail listener.EndReason.full }
        return "ERR unsaved the edit wasn't saved"
      }
      tasks.StopReport(stop) => {
        if stop.reason is not :memory { fail listener.EndReason.aborted }
        if stop.had_side_effect { return unsure }
        fail listener.EndReason.full
      }
    }
  }

  "OK"
}

pub fn send_goodbye(socket: net.Conn, reason: listener.EndReason) {
  match reason {
    :full => memory.say_busy(socket)
    :too_long => _ = Net.write(socket, "ERR long a line can have {max_line_size} bytes\n")
    :draining | :idle | :stopped(_) | :closed | :aborted => {}
  }
}
