// Parses a line into a request. README.md lists the commands.
import ./expression { Expression }
import ./name { Name }
import ./refusal { Refusal }
import ./value { Kind }

pub type Request = change(Step) | query(Query)

pub type Query = | show

pub type Step =
  | add_token(kind: Kind, name: Name, expression: Expression<Name>)
  | set(name: Name, expression: Expression<Name>)

table usage(command: Str) -> Str? {
  "COLOR" or "SIZE" => "name expression"
  "SET"             => "name expression"
  "SHOW"            => "nothing"
  else              => none
}

pub fn parse(line: Str) -> Request {
  words = line.words().list()
  match words {
    ["SHOW"] => :query(:show)
    else => :change(parse_step(words))
  }
}

fn parse_step(words: [Str]) -> Step {
  match words {
    ["COLOR", name, ..] => :add_token(:color, parse_name(name), parse_expression(words[2..]))
    ["SIZE", name, ..] => :add_token(:size, parse_name(name), parse_expression(words[2..]))
    ["SET", name, ..] => :set(parse_name(name), parse_expression(words[2..]))
    [command, ..] if usage(command) is some(arguments) =>
      fail Refusal(:syntax, "{command} takes {arguments}")
    else => fail Refusal(:unknown, "that isn't a command")
  }
}

fn parse_name(word: Str) -> Name { Name.of(word) else fail Refusal(:syntax, "expected a name") }

fn parse_expression(words: [Str]) -> Expression<Name> { expression.parse(words.join(" ")) }
