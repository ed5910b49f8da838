// The sheet and what it resolves to. Every edit goes through `State.apply`, on a draft that's
// discarded if the edit is refused.
import server/saved_state
import server/store
import ./name { Name }
import ./palette { Palette }
import ./protocol { Step }
import ./sheet { Sheet }
import ./value { Value }

pub type State {
  pub readonly sheet: Sheet = Sheet(),

  // Each theme's palette. They follow from the sheet, so they're worked out again at startup.
  palettes: store.Table<Name, Frozen<Palette>, store.Unsaved> = store.Table(),
}

pub State is store.Tables

pub State is saved_state.Stored {
  fn rules(_before: State, _after: State, edit _tx: saved_state.Tx) {}
}

pub const database = saved_state.Database<State>.new()

pub fn State.new() -> State {
  var state = State {}
  state.resolve_themes() catch _ { panic("an empty sheet resolves") }
  state
}

// Only the outcome is checked, so a theme's text and background can trade places in one edit.
pub fn State.apply(edit self, steps: [Step]) {
  for step in steps { @sheet.apply(step) }
  @sheet.check_override_quota()
  @resolve_themes()
}

// A parent is resolved before its children, so a refusal names the theme where the trouble starts.
pub fn State.resolve_themes(edit self) {
  (tokens, pairs) = (@sheet.tokens.all().to_map(), @sheet.pairs.all().values())
  @palettes.clear()
  for name, theme in @sheet.themes {
    @palettes.put(name, Frozen.of(palette.resolve(tokens, pairs, theme)))
  }
}

pub fn State.palette(self, theme_name: Name) -> Frozen<Palette> {
  @palettes.get(theme_name) else fail sheet.no_such_theme(theme_name)
}

pub fn State.look_up(self, palette: Palette, name: Name) -> Value? {
  palette.values.get(try @sheet.ids.get(name))
}
