// Resolves every token's definition to a value, in one theme.
import graph { Graph }
import ./expression { Problem, TokenId }
import ./refusal { Refusal }
import ./theme { Theme }
import ./token { Token }
import ./value { Value }

// Each token's value, in an order in which it comes after all that it refers to.
pub type Palette { pub readonly values: Map<TokenId, Value> }

pub fn resolve(tokens: Map<TokenId, Token>, theme: Theme) -> Palette {
  var values = Map<TokenId, Value>()
  values.reserve(tokens.size)
  for position in dependency_order(tokens, theme) {
    token = tokens.value_at(position)
    value = expression.evaluate(token.definition_in(theme), values) catch problem {
      fail refusal_for(problem, token, theme)
    }

    if value.kind() != token.kind {
      fail theme.refusal(:kind, "{token.name} has to be a {token.kind.name}")
    }

    values[tokens.key_at(position)] = value
  }

  Palette { values }
}

// Returns the tokens' positions, with each after those that it refers to.
fn dependency_order(tokens: Map<TokenId, Token>, theme: Theme) -> List<u32> {
  references = Graph.filled_by(tokens.size, (edges, position) => {
    expression.visit_references(tokens.value_at(position).definition_in(theme), id => {
      if tokens.position(id) is some(target) { edges.add(target) }
    })
  })

  references.reverse_toposort() catch cycle {
    names = cycle.nodes.map(position => tokens.value_at(position).name)
    fail theme.refusal(:cycle, "{names.join(" -> ")} -> {names[0]}")
  }
}

fn refusal_for(problem: Problem, token: Token, theme: Theme) -> Refusal {
  match problem {
    :undefined => panic("a token comes after all that it refers to")
    :blends_a_size => theme.refusal(:kind, "{token.name} blends a size")
    :scales_a_color => theme.refusal(:kind, "{token.name} scales a color")
    :out_of_range => theme.refusal(:range, "{token.name} is out of range")
  }
}
