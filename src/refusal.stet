// Why a request was refused. README.md explains each reason.

pub type Reason =
  | unknown
  | syntax
  | missing
  | exists
  | used
  | cycle
  | contrast
  | kind
  | range
  | full

pub data Refusal { reason: Reason, detail: Text }

pub fn Refusal.new(reason: Reason, detail: Str) -> Refusal { Refusal { reason, detail } }

pub fn Refusal.line(self) -> Text { "ERR {@reason.name} {@detail}" }
