// What a token is defined as, such as `blend(ink, paper, 40%)`.
import scan
import ./name { Name }
import ./refusal { Refusal }
import ./value { Amount, Percent, Value }

// This bounds the work that one definition takes, and how deep the functions here recurse.
const max_operations = 16

// A client refers to a token by its Name, and a saved expression by its TokenId.
pub type Expression<Reference> =
  | literal(Value)
  | reference(Reference)
  | blend(from: Expression<Reference>, to: Expression<Reference>, share: Percent)
  | scale(size: Expression<Reference>, factor: Amount)

pub type TokenId = distinct Int

pub type Definition = Expression<TokenId>

pub fn visit_references(definition: Definition, visit: fn(TokenId)) {
  match definition {
    :literal(_) => {}
    :reference(id) => visit(id)
    :blend(from, to, _) => {
      visit_references(from, visit)
      visit_references(to, visit)
    }
    :scale(size, _) => visit_references(size, visit)
  }
}

// ## Evaluating

pub type Problem = undefined | blends_a_size | scales_a_color | out_of_range

// What a definition comes to, given the tokens' values, or none if it makes no sense.
pub spec fn meaning(definition: Definition, values: Map<TokenId, Value>) -> Value? {
  match definition {
    :literal(value) => value
    :reference(id) => values.get(id)
    :blend(from, to, share) => match (meaning(from, values), meaning(to, values)) {
      (some(:color(first)), some(:color(second))) => :color(value.blend(first, second, share))
      else => none
    }
    :scale(size, factor) => match meaning(size, values) {
      some(:size(length)) if length.scaled(factor) is some(scaled) => :size(scaled)
      else => none
    }
  }
}

pub spec fn refers_to(definition: Definition, id: TokenId) -> Bool {
  match definition {
    :literal(_) => false
    :reference(other) => other == id
    :blend(from, to, _) => refers_to(from, id) or refers_to(to, id)
    :scale(size, _) => refers_to(size, id)
  }
}

pub proof fn meaning_needs_references(
  definition: Definition,
  values: Map<TokenId, Value>,
  id: TokenId,
) {
  claim if meaning(definition, values) is not none and refers_to(definition, id) { values.has(id) }
}

pub proof fn more_values_keep_meaning(
  definition: Definition,
  fewer: Map<TokenId, Value>,
  more: Map<TokenId, Value>,
) {
  require every id, value in fewer { more.get(id) == value }
  claim if meaning(definition, fewer) is some(value) { meaning(definition, more) == value }
}

pub proof fn only_references_matter(
  definition: Definition,
  first: Map<TokenId, Value>,
  second: Map<TokenId, Value>,
) {
  require every id: TokenId {
    if refers_to(definition, id) { first.get(id) == second.get(id) }
  }

  claim meaning(definition, first) == meaning(definition, second)
}

pub fn evaluate(definition: Definition, known: Map<TokenId, Value>) -> Value {
  claim succeeds == (meaning(definition, known) is not none)
  claim if succeeds { meaning(definition, known) == result }

  match definition {
    :literal(value) => value
    :reference(id) => known.get(id) else fail Problem.undefined
    :blend(from, to, share) => {
      :color(first) = evaluate(from, known) else fail Problem.blends_a_size
      :color(second) = evaluate(to, known) else fail Problem.blends_a_size
      :color(value.blend(first, second, share))
    }
    :scale(size, factor) => {
      :size(length) = evaluate(size, known) else fail Problem.scales_a_color
      :size(length.scaled(factor) else fail Problem.out_of_range)
    }
  }
}

// ## Reading and writing

const word_bytes = ascii_set_where(c => c is not ' ' | '\t' | '(' | ')' | ',')

pub fn parse(text: Str) -> Expression<Name> {
  var input = scan.new(text), operations = 0
  expression = parse_part(edit input, edit operations)
  if input.skip_to_token() is not none { fail expected("the end of the expression") }
  expression
}

// allow(may-not-terminate): each level counts an operation, so `max_operations` bounds the depth.
fn parse_part(edit input: scan.Scanner, edit operations: Int) -> Expression<Name> {
  word = input.eat_word(word_bytes)
  if not input.eat_token("(") {
    if Name.of(word) is some(name) { return :reference(name) }
    return :literal(value.parse(word) else fail expected("a name, a color or a size"))
  }

  operations += 1
  if operations > max_operations {
    fail Refusal(:full, "an expression can have {max_operations} blends and scales")
  }

  match word {
    "blend" => {
      from = parse_operand(edit input, edit operations)
      to = parse_operand(edit input, edit operations)
      share = value.parse_percent(last_argument(edit input))
      :blend(from, to, share else fail expected("a percentage from 0% to 100%"))
    }
    "scale" => {
      size = parse_operand(edit input, edit operations)
      :scale(size, value.parse_amount(last_argument(edit input)) else fail expected("a factor"))
    }
    else => fail expected("blend or scale")
  }
}

fn parse_operand(edit input: scan.Scanner, edit operations: Int) -> Expression<Name> {
  operand = parse_part(edit input, edit operations)
  if not input.eat_token(",") { fail expected("a comma") }
  operand
}

fn last_argument(edit input: scan.Scanner) -> Text {
  word = input.eat_word(word_bytes)
  if not input.eat_token(")") { fail expected("a closing parenthesis") }
  word
}

fn expected(what: Str) -> Refusal { Refusal(:syntax, "expected {what}") }

pub fn write(definition: Definition, name_of: fn(TokenId) -> Name) -> Text {
  match definition {
    :literal(value) => value.css()
    :reference(id) => name_of(id)
    :blend(from, to, share) => {
      percent = share.text().without_trailing_zeros()
      "blend({write(from, name_of)}, {write(to, name_of)}, {percent}%)"
    }
    :scale(size, factor) =>
      "scale({write(size, name_of)}, {factor.text().without_trailing_zeros()})"
  }
}
