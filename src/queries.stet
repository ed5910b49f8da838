// The commands that only read.
import ./expression
import ./name { Name }
import ./protocol { Query }
import ./state { State }

// Returns the reply.
pub fn run(state: State, query: Query) -> Text {
  lines = match query {
    :show(theme_name) => show(state, theme_name)
    :themes => state.sheet.themes.map((_, theme) => theme.lineage.first_items(2).join(" "))
    :pairs => pairs(state)
    :former_names => former_names(state)
  }

  protocol.listing("OK", lines)
}

fn show(state: State, theme_name: Name) -> List<Text> {
  (theme, palette) = (state.sheet.theme(theme_name), state.palette(theme_name))
  lines = state.sheet.tokens.all().map(row => {
    token = row.value()
    definition = expression.write(token.definition_in(theme), id => state.sheet.name_of(id))
    "{token.name} {palette.values[row.key()].css()} {token.source_in(theme)} {definition}"
  })

  lines.sorted()
}

fn pairs(state: State) -> List<Text> {
  lines = state.sheet.pairs.all().values().map(pair => {
    "{state.sheet.name_of(pair.text)} {state.sheet.name_of(pair.background)} {pair.minimum}"
  })

  lines.sorted()
}

fn former_names(state: State) -> List<Text> {
  var lines = List<Text>()
  for row in state.sheet.ids.all() {
    name = state.sheet.name_of(row.value())
    if row.key() != name { lines.push("{row.key()} {name}") }
  }

  lines
}
