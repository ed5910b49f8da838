// Lets a script talk to the server, and check its replies.
import server/listener { Connection }

pub const busy = "ERR busy the server has no room for this connection"

pub fn read_line(edit client: Connection) -> Text { client.read_line(1 << 20).utf8_lossy() }

// Returns a whole reply or patch, with its line endings.
pub fn read_message(edit client: Connection) -> Text {
  heading = read_line(edit client)
  ["OK" | "PATCH", count] = heading.words().list() else return "{heading}\n"
  var message = "{heading}\n"
  for _ in 0..(count.to_int() else panic("a heading has a count")) {
    message.add("{read_line(edit client)}\n")
  }

  message
}

pub fn expect_line(edit client: Connection, expected: Str) {
  line = read_line(edit client)
  if line != expected { panic("expected {expected}, but got {line}") }
}

pub fn ask(edit client: Connection, request: Str, expected: Str) {
  client.send("{request}\n")
  expect_line(edit client, expected)
}

// Joins the steps into edits, which have to be accepted. 250 of the longest steps fit in a line.
pub fn apply(edit editor: Connection, steps: [Text], steps_per_edit: Size = 250) {
  for batch in steps.chunks(steps_per_edit) { ask(edit editor, batch.join(";"), "OK") }
}

pub fn listing(heading: Str, lines: [Text]) -> Text {
  "{heading} {lines.size}\n{lines.join("\n")}\n"
}

pub fn expect_text(edit client: Connection, expected: Str) {
  (heading, lines) = expected.cut('\n')
  expect_line(edit client, heading)
  if lines is some(rest) and client.read_exact(rest.size) != rest.bytes {
    panic("{heading} had the wrong lines")
  }
}

pub fn expect_bytes(edit client: Connection, expected: [u8]) {
  if client.read_exact(expected.size) != expected { panic("a reply had the wrong bytes") }
}

// Not one more byte may arrive first.
pub fn expect_closed(edit client: Connection) {
  more = client.read_some(100) catch :closed { return }
  panic("the connection stayed open, and sent {more.utf8_lossy()}")
}
