// What the editors have written. A step here checks only its own names and the quotas. Whether the
// sheet resolves is for state.stet to check, once the edit is complete.
import server/store
import ./expression { Definition, Expression, TokenId }
import ./name { Name }
import ./protocol { Step }
import ./refusal { Refusal }
import ./token { Token }
import ./value { Kind }

const max_tokens = 5_000

pub type Sheet {
  pub readonly tokens: store.Table<TokenId, Token> = store.Table(),
  pub readonly ids: store.Table<Name, TokenId> = store.Table(),
  next_id: TokenId = 0,
}

pub Sheet is store.Tables

pub fn Sheet.new() -> Sheet { Sheet {} }

pub fn Sheet.apply(edit self, step: Step) {
  match step {
    :add_token(kind, name, expression) => @add_token(kind, name, expression)
    :set(name, expression) => {
      definition = @bind(expression)
      @edit_token(@id_of(name), token => { token.definition = definition })
    }
  }
}

// ## Tokens

pub fn Sheet.id_of(self, name: Name) -> TokenId {
  @ids.get(name) else fail Refusal(:missing, "no value is called {name}")
}

pub fn Sheet.name_of(self, id: TokenId) -> Name {
  @tokens.read(id, token => token.name) else panic("a saved id has a token")
}

fn Sheet.bind(self, given: Expression<Name>) -> Definition {
  expression.bind(given, name => @id_of(name))
}

fn Sheet.edit_token(edit self, id: TokenId, change: fn(edit Token) fails Refusal) {
  if not @tokens.update(id, change) { panic("a saved id has a token") }
}

fn Sheet.add_token(edit self, kind: Kind, name: Name, given: Expression<Name>) {
  if @ids.has(name) { fail Refusal(:exists, "{name} is taken") }
  if @tokens.size() >= max_tokens { fail Refusal(:full, "there can be {max_tokens} values") }

  // The name comes first, so that a token that refers to itself is refused as a cycle.
  id = @next_id
  @next_id += 1
  @ids.insert(name, id)
  @tokens.insert(id, Token { name, kind, definition: @bind(given) })
}
