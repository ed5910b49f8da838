// The commands that only read.
import ./expression
import ./name { Name }
import ./protocol { Query }
import ./reply
import ./state { State }

// The longest lines, rounded up. SHOW's has a definition, with up to 17 names in it, and THEMES's
// has up to 9 names.
const max_show_line_size = 1_600
const max_themes_line_size = 600
const max_other_line_size = 200

// What one override can add to CLASHES: its theme's name, and half of its value's.
const max_clash_size = 100

pub fn max_reply_size(state: State, query: Query) -> Size {
  match query {
    :show(_) => state.sheet.tokens.size() * max_show_line_size
    :order(_) => state.sheet.themes.size * max_other_line_size
    :clashes(_) => state.sheet.override_count() * max_clash_size
    :themes => state.sheet.themes.size * max_themes_line_size
    :pairs => state.sheet.pairs.size() * max_other_line_size
    :former_names => state.sheet.ids.size() * max_other_line_size
  }
}

// Returns the reply.
pub fn run(state: State, query: Query) -> Text {
  lines = match query {
    :show(theme_name) => show(state, theme_name)
    :order(theme_name) => state.palette(theme_name).theme.order.map(name => "{name}")
    :clashes(theme_name) => clashes(state, theme_name)
    :themes => state.sheet.themes.map((name, parents) => ([name] + parents.names).join(" "))
    :pairs => pairs(state)
    :former_names => former_names(state)
  }

  reply.listing(lines)
}

fn show(state: State, theme_name: Name) -> List<Text> {
  palette = state.palette(theme_name)
  theme = palette.theme
  lines = state.sheet.tokens.all().map(row => {
    token = row.value()
    definition = expression.write(token.definition_in(theme), id => state.sheet.name_of(id))
    "{token.name} {palette.values[row.key()].css()} {token.source_in(theme)} {definition}"
  })

  lines.sorted()
}

// A winner is meant to hide its own ancestors' overrides, so only the others' are clashes.
fn clashes(state: State, theme_name: Name) -> List<Text> {
  theme = state.palette(theme_name).theme
  var lines = List<Text>()
  for row in state.sheet.tokens.all() {
    token = row.value()
    winner = state.palette(token.source_in(theme)).theme
    hidden = theme.order.filter(name => token.overrides.has(name) and not winner.order.has(name))
    if not hidden.is_empty() {
      lines.push("{token.name} {winner.name()} {hidden.join(" ")}")
    }
  }

  lines.sorted()
}

fn pairs(state: State) -> List<Text> {
  lines = state.sheet.pairs.all().values().map(pair => {
    "{state.sheet.name_of(pair.text)} {state.sheet.name_of(pair.background)} {pair.minimum}"
  })

  lines.sorted()
}

fn former_names(state: State) -> List<Text> {
  var lines = List<Text>()
  for row in state.sheet.ids.all() {
    name = state.sheet.name_of(row.value())
    if row.key() != name { lines.push("{row.key()} {name}") }
  }

  lines
}
