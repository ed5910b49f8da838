// Themes, and what they inherit from. Only each theme's parents are saved. Its order is worked out
// from them after every edit, so it can't depend on what the parents used to be.
import graph { Graph }
import server/store
import ./name { Name }
import ./refusal { Reason, Refusal }

// Every value is defined in this theme, and every other theme descends from it.
pub const base: Name = "base"

// As they were written. Only base has none.
pub data Parents { names: List<Name> }

pub Parents is store.Row {
  version = 2

  fn upgrade(take old: ThemeV1) -> Parents { Parents { names: old.lineage[1..].first_items(1) } }
}

// What was saved when a theme had one parent: its own name, then its parent's, and so on.
type ThemeV1 { lineage: List<Name> } where lineage.size >= 1

pub ThemeV1 is store.Row

// Each theme's parents, by its name.
pub type Hierarchy = Map<Name, Parents>

// `order` is the theme's own name and then its ancestors', in the order that their definitions win.
pub type Theme { pub readonly order: List<Name> } where order.size >= 1

pub fn Theme.name(self) -> Name { @order[0] }

// Refuses an edit because of what it would do to this theme.
pub fn Theme.refusal(self, reason: Reason, detail: Str) -> Refusal {
  Refusal(reason, "{@name()}: {detail}")
}

// Returns the themes' names, with each after its parents, or none if a theme descends from itself.
fn parents_first(hierarchy: Hierarchy) -> List<Name>? {
  inheritance = Graph.filled_by(hierarchy.size, (edges, position) => {
    for parent in hierarchy.value_at(position).names {
      edges.add(hierarchy.position(parent) else panic("a parent is a theme"))
    }
  })

  positions = inheritance.reverse_toposort() catch _ { return none }
  positions.map(position => hierarchy.key_at(position))
}

pub fn is_circular(hierarchy: Hierarchy) -> Bool { parents_first(hierarchy) is none }

// Works out every theme's order.
pub fn linearize(hierarchy: Hierarchy) -> Map<Name, Theme> {
  var themes = Map<Name, Theme>()
  for name in parents_first(hierarchy) else panic("no theme descends from itself") {
    themes[name] = inherit(name, hierarchy[name].names, themes)
  }

  themes
}

// A theme that several parents lead to keeps only its last place, and so follows its descendants.
fn inherit(name: Name, parents: [Name], themes: Map<Name, Theme>) -> Theme {
  var order: List<Name> = [name]
  for parent in parents {
    inherited = themes[parent].order
    order.retain(earlier => not inherited.has(earlier))
    order.extend(inherited)
  }

  Theme { order }
}
