// How replies and patches are written. Each text here is whole lines, with their line endings.
import ./name { Name }
import ./refusal { Refusal }

const piece_size = 15_000
const max_heading_size = 32

pub const ok = "OK\n"

pub fn refused(refusal: Refusal) -> Text { "ERR {refusal.reason.name} {refusal.detail}\n" }

pub fn gone(theme: Name) -> Text { "GONE {theme}\n" }

// Frames a heading with a count, and then that many lines. It hands them to `write` a piece at a
// time, so that a client that stops reading needs only one piece in memory.
pub fn write_lines<E>(
  heading: Str,
  count: Size,
  line_at: fn(Size) -> Text,
  write: fn(Str) fails E,
) {
  var piece = "{heading} {count}\n"
  for i in 0..count {
    if piece.size >= piece_size {
      write(piece)
      piece.clear()
    }

    piece.add("{line_at(i)}\n")
  }

  write(piece)
}

// The same as one text. That's held until its client has read it, so it gets just the room it
// needs.
pub fn listing(lines: [Text]) -> Text {
  var whole = ""
  whole.reserve(max_heading_size + lines.sum(line => line.size + 1))
  write_lines("OK", lines.size, i => lines[i], piece => whole.add(piece))
  whole
}
