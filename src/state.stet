// The sheet and what it resolves to. Every edit goes through `State.apply`, on a draft that's
// discarded if the edit is refused.
import server/saved_state
import server/store
import ./palette { Palette }
import ./protocol { Step }
import ./sheet { Sheet }

pub type State { pub readonly sheet: Sheet = Sheet() }

pub State is store.Tables

pub State is saved_state.Stored {
  fn rules(_before: State, _after: State, edit _tx: saved_state.Tx) {}
}

pub const database = saved_state.Database<State>.new()

pub fn State.new() -> State { State {} }

pub fn State.apply(edit self, step: Step) {
  @sheet.apply(step)
  _ = @palette()
}

pub fn State.palette(self) -> Palette { palette.resolve(@sheet.tokens.all().to_map()) }
