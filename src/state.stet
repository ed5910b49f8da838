// The saved state.
import server/saved_state
import server/store
import ./name { Name }
import ./protocol { Step }
import ./refusal { Refusal }
import ./value { Value }

const max_tokens = 5_000

pub type State { pub readonly tokens: store.Table<Name, Value> = store.Table() }

pub State is store.Tables

pub State is saved_state.Stored {
  fn rules(_before: State, _after: State, edit _tx: saved_state.Tx) {}
}

pub const database = saved_state.Database<State>.new()

pub fn State.apply(edit self, step: Step) {
  :add_token(kind, name, value) = step
  if @tokens.has(name) { fail Refusal(:exists, "{name} is taken") }
  if @tokens.size() >= max_tokens { fail Refusal(:full, "there can be {max_tokens} values") }
  if value.kind() != kind { fail Refusal(:kind, "{name} has to be a {kind.name}") }
  @tokens.insert(name, value)
}
