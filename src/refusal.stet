// Every reason that a reply can give after `ERR`. README.md explains each.
import ./name { Name }

pub type Reason =
  // The request itself is at fault.
  | syntax
  | missing
  | exists
  | used
  | cycle
  | contrast
  | kind
  | range
  | full
  // The edit couldn't be saved. `unsure` is the only refusal after which it may have been made.
  | unsaved
  | unsure
  // The connection is closed after these.
  | unknown
  | long
  | busy

pub data Refusal { reason: Reason, detail: Text }

pub fn Refusal.new(reason: Reason, detail: Str) -> Refusal { Refusal { reason, detail } }

pub const unsaved = Refusal(:unsaved, "the edit wasn't saved")
pub const unsure = Refusal(:unsure, "the edit may or may not have been saved")
pub const busy = Refusal(:busy, "the server has no room for this connection")

// ## Circular references
// Their details are the only ones that can be large, since a cycle can have thousands of names.

const max_abridged_size = 1_000

pub fn write_cycle(names: [Name]) -> Text { "{names.join(" -> ")} -> {names[0]}" }

// Keeps the cycle's first names, and puts `...` after the last arrow that fits.
pub fn Refusal.abridge_cycle(edit self) {
  require @reason is :cycle

  @detail = "{@detail.first_bytes(max_abridged_size).cut_last('>').0}> ..."
}
