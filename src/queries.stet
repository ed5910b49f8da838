// The commands that only read.
import ./expression
import ./protocol { Query }
import ./state { State }

// Returns the reply.
pub fn run(state: State, query: Query) -> Text {
  match query {
    :show => listing(show(state))
  }
}

fn listing(lines: [Text]) -> Text {
  var reply = "OK {lines.size}"
  for line in lines { reply.add("\n{line}") }
  reply
}

fn show(state: State) -> List<Text> {
  palette = state.palette()
  lines = state.sheet.tokens.all().map(row => {
    token = row.value()
    definition = expression.write(token.definition, id => state.sheet.name_of(id))
    "{token.name} {palette.values[row.key()].css()} {definition}"
  })

  lines.sorted()
}
