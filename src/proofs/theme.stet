// Lemmas about descent and orders.
part of theme

// ## Descent

spec fn lists_parents(
  edges: [(Int, Int)],
  hierarchy: Hierarchy,
  child: Int,
  parents: [Name],
) -> Bool {
  every parent in parents {
    hierarchy.position(parent) is some(at)
      and any edge in edges { edge.0 == child and edge.1 == at }
  }
}

spec fn is_parents_first(hierarchy: Hierarchy, names: [Name]) -> Bool {
  (every name: Name { names.has(name) == hierarchy.has(name) }) and every i in 0..names.size {
    hierarchy.get(names[i]) is some(parents)
      and every parent in parents.names { names[..i].has(parent) }
  }
}

proof fn parents_first_is_acyclic(hierarchy: Hierarchy, names: [Name]) {
  require is_parents_first(hierarchy, names)
  claim is_acyclic(hierarchy)

  prove every name: Name {
    every lineage: Lineage {
      if lineage.leads(hierarchy, name, name) { false }
    }
  } by {
    lineage_goes_back(hierarchy, names, lineage.names, lineage.names.size - 1)
  }
}

proof fn lineage_goes_back(hierarchy: Hierarchy, names: [Name], lineage: [Name], end: Int) {
  require is_parents_first(hierarchy, names) and 1 <= end < lineage.size
  require every i in 1..lineage.size { has_parent(hierarchy, lineage[i - 1], lineage[i]) }
  claim names.find(lineage[end]) is some(ancestor)
    and names.find(lineage[0]) is some(descendant)
    and ancestor < descendant
  decreases end

  if end > 1 { lineage_goes_back(hierarchy, names, lineage, end - 1) }
}

// Dropping themes can't make a cycle, and nor can adding one that has no children.
pub proof fn stays_acyclic(before: Hierarchy, after: Hierarchy) {
  require is_acyclic(before)
  require every child: Name {
    every name: Name {
      if has_parent(after, child, name) and after.has(name) { after.get(name) == before.get(name) }
    }
  }

  claim is_acyclic(after)

  prove every name: Name {
    every lineage: Lineage {
      if lineage.leads(after, name, name) { lineage.leads(before, name, name) }
    }
  }
}

// ## Orders

proof fn last_places_have_no_repeats(names: [Name]) { claim has_no_repeats(last_places(names)) }

proof fn last_places_of_both(earlier: [Name], later: [Name]) {
  claim if has_no_repeats(later) {
    last_places(earlier + later) == last_places(earlier).filter(name => not later.has(name)) + later
  }
}

proof fn last_places_stay_children_first(hierarchy: Hierarchy, names: [Name]) {
  require is_children_first(hierarchy, names)
  claim is_children_first(hierarchy, last_places(names))
}

proof fn both_are_children_first(hierarchy: Hierarchy, earlier: [Name], later: [Name]) {
  require is_children_first(hierarchy, earlier) and is_children_first(hierarchy, later)
  claim is_children_first(hierarchy, earlier + later)
}

proof fn about_orders_of(parents: [Name], themes: Map<Name, Theme>, hierarchy: Hierarchy) {
  require are_ordered(themes, hierarchy) and every parent in parents { themes.has(parent) }
  claim is_children_first(hierarchy, orders_of(parents, themes))
  claim every parent in parents { orders_of(parents, themes).has(parent) }
  claim every member in orders_of(parents, themes) { themes.has(member) }
  decreases parents.size

  if parents.last() is some(last) {
    earlier = parents[..parents.size - 1]
    about_orders_of(earlier, themes, hierarchy)
    both_are_children_first(hierarchy, orders_of(earlier, themes), themes[last].order)
  }
}

proof fn one_more_is_ordered(
  before: Map<Name, Theme>,
  after: Map<Name, Theme>,
  hierarchy: Hierarchy,
  name: Name,
) {
  require are_ordered(before, hierarchy)
    and not before.has(name)
    and after.has(name)
    and hierarchy.has(name)
  require every other: Name { other == name or after.get(other) == before.get(other) }
  require every parent in hierarchy[name].names { before.has(parent) }
  require after[name].order == last_places([name] + orders_of(hierarchy[name].names, before))
  claim are_ordered(after, hierarchy)

  parents = hierarchy[name].names
  about_orders_of(parents, before, hierarchy)
  last_places_have_no_repeats([name] + orders_of(parents, before))
  last_places_stay_children_first(hierarchy, [name] + orders_of(parents, before))
  prove every each, _ in after {
    orders_of(hierarchy[each].names, after) == orders_of(hierarchy[each].names, before)
  }
}

// ## What follows from an order

proof fn no_repeats_keep_places(names: [Name]) {
  require has_no_repeats(names)
  claim last_places(names) == names
}

pub proof fn only_child_extends_order(
  themes: Map<Name, Theme>,
  hierarchy: Hierarchy,
  name: Name,
  parent: Name,
) {
  require are_ordered(themes, hierarchy) and themes.has(name) and hierarchy[name].names == [parent]
  claim themes.has(parent) and themes[name].order == [name] + themes[parent].order

  prove orders_of([parent], themes) == themes[parent].order

  no_repeats_keep_places(themes[parent].order)
}

proof fn parent_comes_later(hierarchy: Hierarchy, order: [Name], child: Name, parent: Name) {
  require has_no_repeats(order) and is_children_first(hierarchy, order)
  require order.has(child) and has_parent(hierarchy, child, parent)
  claim order.find(child) is some(earlier) and order.find(parent) is some(later) and earlier < later
  decreases order.size

  if order[0] != child { parent_comes_later(hierarchy, order[1..], child, parent) }
}

pub proof fn ancestors_come_later(
  hierarchy: Hierarchy,
  order: [Name],
  descendant: Name,
  ancestor: Name,
) {
  require has_no_repeats(order) and is_children_first(hierarchy, order)
  require order.has(descendant) and descends(hierarchy, descendant, ancestor)
  claim order.find(descendant) is some(earlier)
    and order.find(ancestor) is some(later)
    and earlier < later

  prove every lineage: Lineage {
    if lineage.leads(hierarchy, descendant, ancestor) {
      order.find(descendant) is some(earlier)
        and order.find(ancestor) is some(later)
        and earlier < later
    }
  } by {
    lineage_goes_on(hierarchy, order, lineage.names, lineage.names.size - 1)
  }
}

proof fn lineage_goes_on(hierarchy: Hierarchy, order: [Name], lineage: [Name], end: Int) {
  require has_no_repeats(order) and is_children_first(hierarchy, order)
  require 1 <= end < lineage.size and order.has(lineage[0])
  require every i in 1..lineage.size { has_parent(hierarchy, lineage[i - 1], lineage[i]) }
  claim order.find(lineage[0]) is some(earlier)
    and order.find(lineage[end]) is some(later)
    and earlier < later
  decreases end

  if end > 1 { lineage_goes_on(hierarchy, order, lineage, end - 1) }
  parent_comes_later(hierarchy, order, lineage[end - 1], lineage[end])
}

pub proof fn descends_from_base(hierarchy: Hierarchy, order: [Name], name: Name) {
  require is_rooted(hierarchy) and hierarchy.has(name)
  require has_no_repeats(order) and is_children_first(hierarchy, order) and order.has(name)
  claim name == base or descends(hierarchy, name, base)
  decreases order.size - (order.find(name) else 0)

  if name != base {
    parent = hierarchy[name].names[0]
    parent_comes_later(hierarchy, order, name, parent)
    descends_from_base(hierarchy, order, parent)
    prove parent != base or Lineage { names: [name, base] }.leads(hierarchy, name, base)
    prove every lineage: Lineage {
      if lineage.leads(hierarchy, parent, base) {
        Lineage { names: [name] + lineage.names }.leads(hierarchy, name, base)
      }
    }
  }
}

pub proof fn base_is_last(themes: Map<Name, Theme>, hierarchy: Hierarchy, name: Name) {
  require is_rooted(hierarchy) and are_ordered(themes, hierarchy) and themes.has(name)
  claim themes[name].order.find(base) == themes[name].order.size - 1

  order = themes[name].order
  last = order[order.size - 1]
  last_is_found_last(order)
  if last != base {
    parent_comes_later(hierarchy, order, last, hierarchy[last].names[0])
  }
}

proof fn last_is_found_last(names: [Name]) {
  require has_no_repeats(names) and names.size >= 1
  claim names.find(names[names.size - 1]) == names.size - 1
  decreases names.size

  if names.size > 1 { last_is_found_last(names[1..]) }
}
