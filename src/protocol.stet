// Parses a line into a request. README.md lists the commands.
import ./name { Name }
import ./refusal { Refusal }
import ./value { Kind, Value }

pub type Request = change(Step) | show

pub type Step = add_token(kind: Kind, name: Name, value: Value)

pub fn parse(line: Str) -> Request {
  match line.words().list() {
    ["COLOR", name, value] => :change(:add_token(:color, parse_name(name), parse_value(value)))
    ["SIZE", name, value] => :change(:add_token(:size, parse_name(name), parse_value(value)))
    ["SHOW"] => :show
    else => fail Refusal(:unknown, "that isn't a command")
  }
}

fn parse_name(word: Str) -> Name { Name.of(word) else fail Refusal(:syntax, "expected a name") }

fn parse_value(word: Str) -> Value {
  value.parse(word) else fail Refusal(:syntax, "expected a color or a size")
}
