// The sheet and what it resolves to. Every edit goes through `State.apply`, on a draft that's
// discarded if the edit is refused.
part proofs/state

import server/saved_state
import server/store
import ./expression { refers_to, TokenId }
import ./name { Name }
import ./palette { Palette }
import ./protocol { Step }
import ./sheet { Sheet }
import ./theme { Theme }
import ./value { Value }

pub type State {
  pub readonly sheet: Sheet = Sheet(),

  // Each theme's palette. They follow from the sheet, so they're worked out again at startup.
  palettes: store.Table<Name, Frozen<Palette>, store.Unsaved> = store.Table(),
}

pub State is store.Tables

pub State is saved_state.Stored {
  // This is proved of every change that the program can make, including any that's added later.
  fn rules(before: State, after: State, edit _tx: saved_state.Tx) {
    proved require if before.sheet.is_valid() { after.sheet.is_valid() }
    proved require after.is_sound()
  }
}

pub const database = saved_state.Database<State>.new()

pub fn State.new() -> State {
  claim result.sheet.is_valid() and result.is_sound()

  var state = State {}
  state.resolve_themes() catch _ { panic("an empty sheet resolves") }
  state
}

// Every theme has an order and a palette that follow from the sheet, and no other name has one.
pub spec fn State.is_sound(self) -> Bool {
  (every name: Name { @has_palette(name) == @sheet.themes.has(name) })
    and theme.linearize(@sheet.themes) returns _
    and every name, _ in @sheet.themes {
      @palettes.row(name) is some(found)
        and theme.linearize(@sheet.themes).get(name) == found.theme
        and fits(found.values, @sheet, found.theme)
    }
}

// These are just the sheet's tokens, resolved with no circular reference and no unreadable pair.
spec fn fits(values: Map<TokenId, Value>, sheet: Sheet, theme: Theme) -> Bool {
  (every id: TokenId {
    if sheet.tokens.row(id) is some(token) {
      palette.is_resolved(id, token, theme, values)
        and palette.is_in_order(id, token, theme, values)
    } else {
      not values.has(id)
    }
  })
    and every key: (TokenId, TokenId) {
      if sheet.pairs.row(key) is some(pair) { palette.is_readable(pair, values) }
    }
}

// What a name comes to in a theme, or none if either doesn't exist.
pub spec fn State.resolved(self, theme_name: Name, name: Name) -> Value? {
  found = @palettes.row(theme_name) else return none
  id = @sheet.ids.row(name) else return none
  found.values.get(id)
}

pub spec fn State.has_palette(self, theme_name: Name) -> Bool {
  @palettes.row(theme_name) is not none
}

pub spec fn State.keeps_results_of(self, before: State) -> Bool {
  every theme_name: Name {
    every name: Name {
      if before.resolved(theme_name, name) is some(value) { @resolved(theme_name, name) == value }
    }
  }
}

pub spec fn State.meets_pairs_of(self, before: Sheet) -> Bool {
  every key: (TokenId, TokenId) {
    if before.pairs.row(key) is some(pair) {
      @sheet.pairs.row(key) == pair and every name, _ in @sheet.themes {
        @palettes.row(name) is some(found) and palette.is_readable(pair, found.values)
      }
    }
  }
}

// Only the outcome is checked, so a theme's text and background can trade places in one edit.
pub fn State.apply(edit self, steps: [Step]) {
  claim if succeeds { @is_sound() }
  claim if succeeds and (old self).sheet.is_valid() { @sheet.is_valid() }
  claim if succeeds { @sheet.took_steps(old @sheet, steps) }

  // **The guard stays on.** Unless the edit pairs or unpairs, every pair is still declared and met.
  claim if succeeds and (old self).sheet.is_valid() and not steps.any(sheet.changes_pairs) {
    @meets_pairs_of(old @sheet)
  }

  // **Renames.** Whatever a name came to in a theme, it still does.
  claim if succeeds and (old self).is_sound() and steps.all(step => step is :rename(_, _)) {
    @keeps_results_of(old self)
  } by {
    renames_keep_results(old self, self)
  }

  @sheet.apply(steps)
  @sheet.check_override_quota()
  @resolve_themes()
}

// Themes are resolved in the order that they were added, so a refusal names the first with trouble.
pub fn State.resolve_themes(edit self) {
  claim if succeeds { @is_sound() }
  claim identical(@sheet, old @sheet)

  (tokens, pairs) = (@sheet.tokens.all().to_map(), @sheet.pairs.all().values())
  themes = theme.linearize(@sheet.themes)
  @palettes.clear()
  for name, _ in @sheet.themes {
    @palettes.put(name, Frozen.of(palette.resolve(tokens, pairs, themes[name])))
  }
}

pub fn State.palette(self, theme_name: Name) -> Frozen<Palette> {
  @palettes.get(theme_name) else fail sheet.no_such_theme(theme_name)
}

pub fn State.look_up(self, palette: Palette, name: Name) -> Value? {
  palette.values.get(try @sheet.ids.get(name))
}
