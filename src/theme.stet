// Themes, and what they inherit from. Only each theme's parents are saved. Its order is worked out
// from them after every edit, so it can't depend on what the parents used to be.
part proofs/theme

import graph { Graph }
import server/store
import ./name { Name }
import ./refusal { Reason, Refusal }

// Every value is defined in this theme, and every other theme descends from it.
pub const base: Name = "base"

// As they were written. Only base has none.
pub data Parents { names: List<Name> }

pub Parents is store.Row {
  version = 2

  fn upgrade(take old: ThemeV1) -> Parents { Parents { names: old.lineage[1..].first_items(1) } }
}

// What was saved when a theme had one parent: its own name, then its parent's, and so on.
type ThemeV1 { lineage: List<Name> } where lineage.size >= 1

pub ThemeV1 is store.Row

// Each theme's parents, by its name.
pub type Hierarchy = Map<Name, Parents>

// `order` is the theme's own name and then its ancestors', in the order that their definitions win.
pub type Theme { pub readonly order: List<Name> } where order.size >= 1

pub fn Theme.name(self) -> Name { @order[0] }

// Refuses an edit because of what it would do to this theme.
pub fn Theme.refusal(self, reason: Reason, detail: Str) -> Refusal {
  Refusal(reason, "{@name()}: {detail}")
}

// ## Descent

pub spec fn has_parent(hierarchy: Hierarchy, child: Name, parent: Name) -> Bool {
  hierarchy.get(child) is some(parents) and parents.names.has(parent)
}

// Some themes, of which each is a child of the next.
spec data Lineage { names: List<Name> }

spec fn Lineage.leads(self, hierarchy: Hierarchy, from: Name, to: Name) -> Bool {
  @names.size >= 2
    and @names[0] == from
    and @names[@names.size - 1] == to
    and every i in 1..@names.size { has_parent(hierarchy, @names[i - 1], @names[i]) }
}

pub spec fn descends(hierarchy: Hierarchy, descendant: Name, ancestor: Name) -> Bool {
  any lineage: Lineage { lineage.leads(hierarchy, descendant, ancestor) }
}

pub spec fn is_acyclic(hierarchy: Hierarchy) -> Bool {
  opaque
  every name: Name { not descends(hierarchy, name, name) }
}

// Base is there and has no parents. Each other theme has some, which are there too.
pub spec fn is_rooted(hierarchy: Hierarchy) -> Bool {
  hierarchy.has(base) and every name, parents in hierarchy {
    (name == base) == parents.names.is_empty()
      and every parent in parents.names { hierarchy.has(parent) }
  }
}

// Returns the themes' names, with each after its parents, or none if a theme descends from itself.
fn parents_first(hierarchy: Hierarchy) -> List<Name>? {
  claim if result is some(names) {
    is_parents_first(hierarchy, names) and names.all_distinct(name => name)
  }

  var edges = List<(Int, Int)>()
  for child in 0..hierarchy.size {
    invariant every earlier in 0..child {
      lists_parents(edges, hierarchy, earlier, hierarchy.value_at(earlier).names)
    }

    for parent in hierarchy.value_at(child).names {
      edges.push((child, hierarchy.position(parent) else panic("a parent is a theme")))
    }
  }

  inheritance = Graph.from_edges(hierarchy.size, edges) else panic("there are few themes")
  positions = inheritance.reverse_toposort() catch _ { return none }
  names: List<Name> = positions.map(position => hierarchy.key_at(position))

  prove every i in 0..positions.size {
    every parent in hierarchy.value_at(positions[i]).names {
      hierarchy.position(parent) is some(at) and any j in 0..i { positions[j] == at }
    }
  }

  prove every at in 0..hierarchy.size { names.has(hierarchy.key_at(at)) }
  proof pigeonhole(hierarchy.keys(), name => name, names)
  names
}

pub fn is_circular(hierarchy: Hierarchy) -> Bool {
  claim result or is_acyclic(hierarchy)

  // Some theme has no parents, so base can't be given any.
  claim result or hierarchy.is_empty() or any _, parents in hierarchy { parents.names.is_empty() }

  names = parents_first(hierarchy) else return true
  proof parents_first_is_acyclic(hierarchy, names)
  prove hierarchy.is_empty() or names.has(hierarchy.key_at(0))
  false
}

// ## Orders

// A name that appears more than once keeps only its last place.
spec fn last_places(names: [Name]) -> [Name] {
  claim every name: Name { result.has(name) == names.has(name) }

  first = names.first() else return []
  if names[1..].has(first) { last_places(names[1..]) } else { [first] + last_places(names[1..]) }
}

// The first parent's order, then the second's, and so on.
spec fn orders_of(parents: [Name], themes: Map<Name, Theme>) -> [Name] {
  last = parents.last() else return []
  earlier = orders_of(parents[..parents.size - 1], themes)
  if themes.get(last) is some(theme) { earlier + theme.order } else { earlier }
}

pub spec fn has_no_repeats(names: [Name]) -> Bool {
  first = names.first() else return true
  not names[1..].has(first) and has_no_repeats(names[1..])
}

// Each theme's parents come later in the list.
pub spec fn is_children_first(hierarchy: Hierarchy, names: [Name]) -> Bool {
  first = names.first() else return true
  (every parent: Name {
    if has_parent(hierarchy, first, parent) { names[1..].has(parent) }
  }) and is_children_first(hierarchy, names[1..])
}

// Each of these themes has the order that follows from its parents' orders. The conditions after
// that equation follow from it, and are here to save each lemma an induction.
pub spec fn are_ordered(themes: Map<Name, Theme>, hierarchy: Hierarchy) -> Bool {
  every name, theme in themes {
    hierarchy.get(name) is some(parents)
      and (every parent in parents.names { themes.has(parent) })
      and theme.order == last_places([name] + orders_of(parents.names, themes))
      and theme.order[0] == name
      and has_no_repeats(theme.order)
      and (every member in theme.order { themes.has(member) })
      and is_children_first(hierarchy, theme.order)
  }
}

// Works out every theme's order.
pub fn linearize(hierarchy: Hierarchy) -> Map<Name, Theme> {
  claim every name: Name { result.has(name) == hierarchy.has(name) }
  claim are_ordered(result, hierarchy)

  var themes = Map<Name, Theme>()
  names = parents_first(hierarchy) else panic("no theme descends from itself")
  for done, name in names {
    invariant every each: Name { themes.has(each) == names[..done].has(each) }

    // `inherit` needs this of the orders so far.
    prove every _, each in themes { has_no_repeats(each.order) }
    theme = inherit(name, hierarchy[name].names, themes)
    spec before = themes
    themes[name] = theme
    proof one_more_is_ordered(before, themes, hierarchy, name)
  }

  themes
}

// A theme that several parents lead to keeps only its last place, and so follows its descendants.
fn inherit(name: Name, parents: [Name], themes: Map<Name, Theme>) -> Theme {
  claim if every _, theme in themes { has_no_repeats(theme.order) } {
    result.order == last_places([name] + orders_of(parents, themes))
  }

  var order: List<Name> = [name]
  for done, parent in parents {
    invariant if every _, theme in themes { has_no_repeats(theme.order) } {
      order == last_places([name] + orders_of(parents[..done], themes))
    }

    inherited = themes[parent].order
    order.retain(earlier => not inherited.has(earlier))
    order.extend(inherited)
    proof last_places_of_both([name] + orders_of(parents[..done], themes), inherited)
  }

  Theme { order }
}
