// Lemmas about a sound State.
part of state

// **Inheritance.** Each of the sheet's themes uses its own definition of a token if it has one.
// Otherwise, if it has just one parent, it uses the same definition as that does.
pub proof fn themes_inherit(state: State, id: TokenId, name: Name) {
  require state.sheet.is_valid() and state.is_sound()

  claim if state.sheet.tokens.row(id) is some(token) and state.palettes.row(name) is some(child) {
    match (token.own_definition(name), state.sheet.themes[name].names) {
      (some(own), _) => token.definition_in(child.theme) == own
      (none, [parent_name]) => state.palettes.row(parent_name) is some(parent)
        and token.definition_in(child.theme) == token.definition_in(parent.theme)
      (none, parents) => parents.size >= 2
    }
  }

  themes = theme.linearize(state.sheet.themes)
  if themes.has(name) and state.sheet.themes[name].names is [parent_name] {
    theme.only_child_extends_order(themes, state.sheet.themes, name, parent_name)
  }
}

// **Which definition wins.** It's that of the first theme in the order that has one.
pub proof fn first_definition_wins(state: State, id: TokenId, name: Name, place: Size) {
  require state.sheet.is_valid() and state.is_sound()

  claim if state.sheet.tokens.row(id) is some(token)
      and state.palettes.row(name) is some(found)
      and found.theme.order.get(place) is some(winner)
      and token.own_definition(winner) is some(definition)
      and (every earlier in found.theme.order[..place] { token.own_definition(earlier) is none }) {
    token.source_in(found.theme) == winner and token.definition_in(found.theme) == definition
  }

  themes = theme.linearize(state.sheet.themes)
  if themes.has(name) { theme.base_is_last(themes, state.sheet.themes, name) }
}

// **No override is bypassed.** A theme never takes a definition from an ancestor if it overrides
// the token itself, or if one of its other ancestors that descends from that one does.
pub proof fn nearer_override_wins(
  state: State,
  id: TokenId,
  name: Name,
  nearer: Name,
  ancestor: Name,
) {
  require state.sheet.is_valid() and state.is_sound()
  require nearer == name or theme.descends(state.sheet.themes, name, nearer)
  require theme.descends(state.sheet.themes, nearer, ancestor)

  claim if state.sheet.tokens.row(id) is some(token)
      and state.palettes.row(name) is some(found)
      and token.overrides.has(nearer) {
    source = token.source_in(found.theme)
    source != ancestor and token.own_definition(source) == token.definition_in(found.theme)
  }

  themes = theme.linearize(state.sheet.themes)
  if themes.has(name) {
    order = themes[name].order
    if nearer != name {
      theme.ancestors_come_later(state.sheet.themes, order, name, nearer)
    }

    theme.ancestors_come_later(state.sheet.themes, order, nearer, ancestor)
  }
}

// **Descent.** No theme descends from itself, and all but base descend from base.
pub proof fn themes_descend(state: State, name: Name) {
  require state.sheet.is_valid() and state.is_sound() and state.sheet.themes.has(name)
  claim not theme.descends(state.sheet.themes, name, name)
  claim name == theme.base or theme.descends(state.sheet.themes, name, theme.base)

  themes = theme.linearize(state.sheet.themes)
  theme.descends_from_base(state.sheet.themes, themes[name].order, name)
}

// **No cycles.** In no theme does a chain of references lead back to where it began.
pub proof fn no_chain_is_circular(state: State, theme_name: Name, chain: [TokenId]) {
  require state.is_sound() and state.sheet.themes.has(theme_name) and chain.size >= 2
  require every i in 1..chain.size {
    state.sheet.tokens.row(chain[i - 1]) is some(token)
      and state.palettes.row(theme_name) is some(found)
      and refers_to(token.definition_in(found.theme), chain[i])
  }

  claim chain[0] != chain[chain.size - 1]

  if state.palettes.row(theme_name) is some(found) {
    prove every i in 1..chain.size {
      found.values.position(chain[i]) is some(earlier)
        and found.values.position(chain[i - 1]) is some(later)
        and earlier < later
    }
  }
}

proof fn renames_keep_results(before: State, after: State) {
  require before.is_sound() and after.is_sound() and after.sheet.only_renames(before.sheet)
  claim after.keeps_results_of(before)

  prove every theme_name: Name {
    every id: TokenId {
      if before.palettes.row(theme_name) is some(first)
          and after.palettes.row(theme_name) is some(second)
          and first.values.has(id) {
        first.values.get(id) == second.values.get(id)
      }
    }
  } by {
    if before.palettes.row(theme_name) is some(first)
        and after.palettes.row(theme_name) is some(second) {
      same_value(before.sheet, after.sheet, first.theme, first.values, second.values, id)
    }
  }
}

// This goes by induction on a token's position, since all that it refers to comes before it.
proof fn same_value(
  before: Sheet,
  after: Sheet,
  theme: Theme,
  first: Map<TokenId, Value>,
  second: Map<TokenId, Value>,
  id: TokenId,
) {
  require after.only_renames(before) and fits(first, before, theme) and fits(second, after, theme)
  require first.has(id)
  claim first.get(id) == second.get(id)
  decreases first.position(id) else 0

  if before.tokens.row(id) is some(was) and after.tokens.row(id) is some(now) {
    prove every other: TokenId {
      if refers_to(was.definition_in(theme), other) { first.get(other) == second.get(other) }
    } by {
      same_value(before, after, theme, first, second, other)
    }

    expression.only_references_matter(was.definition_in(theme), first, second)
  }
}
