// Resolves every token's definition to a value, in one theme, and checks that its text is readable.
import graph { Graph }
import ./contrast
import ./expression { meaning, Problem, refers_to, TokenId }
import ./refusal { Refusal }
import ./theme { Theme }
import ./token { Pair, Token }
import ./value { Value }

// Each token's value in a theme, in an order in which it comes after all that it refers to.
pub type Palette { pub readonly theme: Theme, pub readonly values: Map<TokenId, Value> }

// The token's value is what its definition in this theme comes to, and is of the token's kind.
pub spec fn is_resolved(
  id: TokenId,
  token: Token,
  theme: Theme,
  values: Map<TokenId, Value>,
) -> Bool {
  values.get(id) is some(value)
    and meaning(token.definition_in(theme), values) == value
    and value.kind() == token.kind
}

// All that the token refers to comes before it.
pub spec fn is_in_order(
  id: TokenId,
  token: Token,
  theme: Theme,
  values: Map<TokenId, Value>,
) -> Bool {
  every other: TokenId {
    if refers_to(token.definition_in(theme), other) {
      values.position(other) is some(earlier)
        and values.position(id) is some(later)
        and earlier < later
    }
  }
}

pub spec fn is_resolution(
  values: Map<TokenId, Value>,
  tokens: Map<TokenId, Token>,
  theme: Theme,
) -> Bool {
  (every id, _ in values { tokens.has(id) })
    and (every id, token in tokens { is_resolved(id, token, theme, values) })
    and (every id, token in tokens { is_in_order(id, token, theme, values) })
}

pub spec fn is_readable(pair: Pair, values: Map<TokenId, Value>) -> Bool {
  values.get(pair.text) is some(:color(text))
    and values.get(pair.background) is some(:color(background))
    and contrast.ratio(text, background) >= pair.minimum
}

pub fn resolve(tokens: Map<TokenId, Token>, pairs: [Pair], theme: Theme) -> Palette {
  claim if succeeds {
    result.theme == theme and is_resolution(result.values, tokens, theme)
  }

  claim if succeeds {
    every pair in pairs { is_readable(pair, result.values) }
  }

  values = resolve_values(tokens, theme)
  for pair in pairs { check_pair(pair, values, tokens, theme) }
  Palette { theme, values }
}

fn resolve_values(tokens: Map<TokenId, Token>, theme: Theme) -> Map<TokenId, Value> {
  claim if succeeds { is_resolution(result, tokens, theme) }

  var values = Map<TokenId, Value>()
  values.reserve(tokens.size)
  order = dependency_order(tokens, theme)
  for done, position in order {
    invariant every i in 0..done { values.has(tokens.key_at(order[i])) }
    invariant every id, _ in values {
      tokens.get(id) is some(each) and is_resolved(id, each, theme, values)
    }

    invariant every id, _ in values {
      tokens.get(id) is some(each) and is_in_order(id, each, theme, values)
    }

    token = tokens.value_at(position)
    value = expression.evaluate(token.definition_in(theme), values) catch problem {
      fail refusal_for(problem, token, theme)
    }

    if value.kind() != token.kind {
      fail theme.refusal(:kind, "{token.name} has to be a {token.kind.name}")
    }

    spec before = values
    values[tokens.key_at(position)] = value
    prove every id, earlier in before { values.get(id) == earlier }
    prove every id, _ in values {
      tokens.get(id) is some(each) and is_resolved(id, each, theme, values)
    } by {
      expression.more_values_keep_meaning(tokens[id].definition_in(theme), before, values)
    }

    prove every other: TokenId {
      if refers_to(token.definition_in(theme), other) { before.has(other) }
    } by {
      expression.meaning_needs_references(token.definition_in(theme), before, other)
    }
  }

  values
}

// Returns the tokens' positions, with each after those that it refers to.
fn dependency_order(tokens: Map<TokenId, Token>, theme: Theme) -> List<u32> {
  claim if succeeds {
    every position in result { position < tokens.size }
  }

  claim if succeeds {
    every position in 0..tokens.size {
      any listed in result { listed == position }
    }
  }

  references = Graph.filled_by(tokens.size, (edges, position) => {
    expression.visit_references(tokens.value_at(position).definition_in(theme), id => {
      if tokens.position(id) is some(target) { edges.add(target) }
    })
  })

  references.reverse_toposort() catch cycle {
    names = cycle.nodes.map(position => tokens.value_at(position).name)
    fail theme.refusal(:cycle, refusal.write_cycle(names))
  }
}

fn refusal_for(problem: Problem, token: Token, theme: Theme) -> Refusal {
  match problem {
    :undefined => theme.refusal(:used, "{token.name} refers to a value that this edit removes")
    :blends_a_size => theme.refusal(:kind, "{token.name} blends a size")
    :scales_a_color => theme.refusal(:kind, "{token.name} scales a color")
    :out_of_range => theme.refusal(:range, "{token.name} is out of range")
  }
}

fn check_pair(pair: Pair, values: Map<TokenId, Value>, tokens: Map<TokenId, Token>, theme: Theme) {
  claim succeeds == is_readable(pair, values)

  (:color(text), :color(background)) =
    (values[pair.text], values[pair.background]) else panic("only colors are paired")
  ratio = contrast.ratio(text, background)
  if ratio >= pair.minimum { return }

  front = "{tokens[pair.text].name} {text.css()}"
  back = "{tokens[pair.background].name} {background.css()}"
  fail theme.refusal(:contrast, "{front} on {back} is {ratio}, and needs {pair.minimum}")
}
