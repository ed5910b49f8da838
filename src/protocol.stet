// Parses a line into a request. README.md lists the commands.
import ./expression { Expression }
import ./name { Name }
import ./refusal { Refusal }
import ./value { Kind }

pub type Request = change(Step) | query(Query)

pub type Query = show(theme: Name) | themes

pub type Step =
  | add_token(kind: Kind, name: Name, expression: Expression<Name>)
  | set(theme: Name, name: Name, expression: Expression<Name>)
  | inherit(theme: Name, name: Name)
  | add_theme(name: Name, parent: Name)

table usage(command: Str) -> Str? {
  "COLOR" or "SIZE" => "name expression"
  "SET"             => "theme name expression"
  "INHERIT"         => "theme name"
  "THEME"           => "name parent"
  "SHOW"            => "theme"
  "THEMES"          => "nothing"
  else              => none
}

pub fn parse(line: Str) -> Request {
  words = line.words().list()
  match words {
    ["SHOW", theme] => :query(:show(parse_name(theme)))
    ["THEMES"] => :query(:themes)
    else => :change(parse_step(words))
  }
}

fn parse_step(words: [Str]) -> Step {
  match words {
    ["COLOR", name, ..] => :add_token(:color, parse_name(name), parse_expression(words[2..]))
    ["SIZE", name, ..] => :add_token(:size, parse_name(name), parse_expression(words[2..]))
    ["SET", theme, name, ..] =>
      :set(parse_name(theme), parse_name(name), parse_expression(words[3..]))
    ["INHERIT", theme, name] => :inherit(parse_name(theme), parse_name(name))
    ["THEME", name, parent] => :add_theme(parse_name(name), parse_name(parent))
    [command, ..] if usage(command) is some(arguments) =>
      fail Refusal(:syntax, "{command} takes {arguments}")
    else => fail Refusal(:unknown, "that isn't a command")
  }
}

fn parse_name(word: Str) -> Name { Name.of(word) else fail Refusal(:syntax, "expected a name") }

fn parse_expression(words: [Str]) -> Expression<Name> { expression.parse(words.join(" ")) }
