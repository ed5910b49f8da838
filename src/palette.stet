// Resolves every token's definition to a value, in one theme, and checks that its text is readable.
import graph { Graph }
import ./contrast
import ./expression { Problem, TokenId }
import ./refusal { Refusal }
import ./theme { Theme }
import ./token { Pair, Token }
import ./value { Value }

// Each token's value, in an order in which it comes after all that it refers to.
pub type Palette { pub readonly values: Map<TokenId, Value> }

pub fn resolve(tokens: Map<TokenId, Token>, pairs: [Pair], theme: Theme) -> Palette {
  values = resolve_values(tokens, theme)
  for pair in pairs { check_pair(pair, values, tokens, theme) }
  Palette { values }
}

fn resolve_values(tokens: Map<TokenId, Token>, theme: Theme) -> Map<TokenId, Value> {
  var values = Map<TokenId, Value>()
  values.reserve(tokens.size)
  for position in dependency_order(tokens, theme) {
    token = tokens.value_at(position)
    value = expression.evaluate(token.definition_in(theme), values) catch problem {
      fail refusal_for(problem, token, theme)
    }

    if value.kind() != token.kind {
      fail theme.refusal(:kind, "{token.name} has to be a {token.kind.name}")
    }

    values[tokens.key_at(position)] = value
  }

  values
}

// Returns the tokens' positions, with each after those that it refers to.
fn dependency_order(tokens: Map<TokenId, Token>, theme: Theme) -> List<u32> {
  references = Graph.filled_by(tokens.size, (edges, position) => {
    expression.visit_references(tokens.value_at(position).definition_in(theme), id => {
      if tokens.position(id) is some(target) { edges.add(target) }
    })
  })

  references.reverse_toposort() catch cycle {
    names = cycle.nodes.map(position => tokens.value_at(position).name)
    fail theme.refusal(:cycle, "{names.join(" -> ")} -> {names[0]}")
  }
}

fn refusal_for(problem: Problem, token: Token, theme: Theme) -> Refusal {
  match problem {
    :undefined => theme.refusal(:used, "{token.name} refers to a value that this edit removes")
    :blends_a_size => theme.refusal(:kind, "{token.name} blends a size")
    :scales_a_color => theme.refusal(:kind, "{token.name} scales a color")
    :out_of_range => theme.refusal(:range, "{token.name} is out of range")
  }
}

fn check_pair(pair: Pair, values: Map<TokenId, Value>, tokens: Map<TokenId, Token>, theme: Theme) {
  (:color(text), :color(background)) =
    (values[pair.text], values[pair.background]) else panic("only colors are paired")
  ratio = contrast.ratio(text, background)
  if ratio >= pair.minimum { return }

  front = "{tokens[pair.text].name} {text.css()}"
  back = "{tokens[pair.background].name} {background.css()}"
  fail theme.refusal(:contrast, "{front} on {back} is {ratio}, and needs {pair.minimum}")
}
