// A theme, and those that it inherits from.
import server/store
import ./name { Name }
import ./refusal { Reason, Refusal }

// Every value is defined in this theme, and every other theme descends from it.
pub const base: Name = "base"

// `lineage` is the theme's own name, then its parent's, and so on up to base. A theme's parent
// never changes, so themes can't inherit in a circle.
pub type Theme { pub readonly lineage: List<Name> } where lineage.size >= 1

pub Theme is store.Row

pub fn Theme.base() -> Theme { Theme { lineage: [base] } }

pub fn Theme.child(self, name: Name) -> Theme { Theme { lineage: [name] + @lineage } }

pub fn Theme.name(self) -> Name { @lineage[0] }

pub fn Theme.parent(self) -> Name? { @lineage.get(1) }

// Refuses an edit because of what it would do to this theme.
pub fn Theme.refusal(self, reason: Reason, detail: Str) -> Refusal {
  Refusal(reason, "{@name()}: {detail}")
}
