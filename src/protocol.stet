// Parses a line into a request. README.md lists the commands.
import ./contrast
import ./expression { Expression }
import ./name { Name, Prefix }
import ./refusal { Refusal }
import ./value { Kind }

const max_steps = 1_000
const max_watch_words = 5_000  // A pattern is one word, however many names it covers.
const max_parents = 8

pub type ParentNames = List<Name> where 1 <= it.size <= max_parents

// The steps of a change are accepted or refused together.
pub type Request = change(List<Step>) | query(Query) | watch(theme: Name, words: List<Word>)

// What a preview asks for. A pattern stands for every name that begins with its prefix.
pub type Word = name(Name) | pattern(Prefix)

pub fn Word.covers(self, name: Name) -> Bool {
  match self {
    :name(own) => name == own
    :pattern(prefix) => name.starts_with(prefix)
  }
}

pub type Query =
  | show(theme: Name)
  | order(theme: Name)
  | clashes(theme: Name)
  | themes
  | pairs
  | former_names

pub type Step =
  | add_token(kind: Kind, name: Name, expression: Expression<Name>)
  | set(theme: Name, name: Name, expression: Expression<Name>)
  | inherit(theme: Name, name: Name)
  | rename(name: Name, new_name: Name)
  | forget(former_name: Name)
  | remove_token(name: Name)
  | add_theme(name: Name, parents: ParentNames)
  | set_parents(theme: Name, parents: ParentNames)
  | remove_theme(name: Name)
  | pair(text: Name, background: Name, minimum: contrast.Minimum)
  | unpair(text: Name, background: Name)

table usage(command: Str) -> Str? {
  "COLOR" or "SIZE"                      => "name expression"
  "SET"                                  => "theme name expression"
  "INHERIT"                              => "theme name"
  "RENAME"                               => "name new-name"
  "FORGET" or "REMOVE" or "REMOVE-THEME" => "name"
  "THEME"                                => "name parent..."
  "PARENTS"                              => "theme parent..."
  "PAIR"                                 => "text background [ratio]"
  "UNPAIR"                               => "text background"
  "WATCH"                                => "a theme and names, on a line of its own"
  "SHOW" or "ORDER" or "CLASHES"         => "a theme, on a line of its own"
  "THEMES" or "PAIRS" or "FORMER"        => "a line of its own"
  else                                   => none
}

pub fn parse(line: Str) -> Request {
  words = line.words().list()
  match words {
    ["SHOW", theme] => :query(:show(parse_name(theme)))
    ["ORDER", theme] => :query(:order(parse_name(theme)))
    ["CLASHES", theme] => :query(:clashes(parse_name(theme)))
    ["THEMES"] => :query(:themes)
    ["PAIRS"] => :query(:pairs)
    ["FORMER"] => :query(:former_names)
    ["WATCH", theme, _, ..] => :watch(parse_name(theme), parse_words(words[2..]))
    else => :change(parse_steps(line))
  }
}

fn parse_words(words: [Str]) -> List<Word> {
  if words.size > max_watch_words {
    fail Refusal(:full, "a watch can have {max_watch_words} words")
  }

  words.map(parse_word)
}

fn parse_word(word: Str) -> Word {
  prefix = word.strip_suffix("*") else return :name(parse_name(word))
  :pattern(Prefix.of(prefix) else fail Refusal(:syntax, "expected a name or nothing before *"))
}

fn parse_steps(line: Str) -> List<Step> {
  var steps = List<Step>()
  for part in line.split(';') {
    if steps.size == max_steps { fail Refusal(:full, "an edit can have {max_steps} steps") }
    steps.push(parse_step(part.words().list()))
  }

  steps
}

fn parse_step(words: [Str]) -> Step {
  match words {
    ["COLOR", name, ..] => :add_token(:color, parse_name(name), parse_expression(words[2..]))
    ["SIZE", name, ..] => :add_token(:size, parse_name(name), parse_expression(words[2..]))
    ["SET", theme, name, ..] =>
      :set(parse_name(theme), parse_name(name), parse_expression(words[3..]))
    ["INHERIT", theme, name] => :inherit(parse_name(theme), parse_name(name))
    ["RENAME", name, new_name] => :rename(parse_name(name), parse_name(new_name))
    ["FORGET", name] => :forget(parse_name(name))
    ["REMOVE", name] => :remove_token(parse_name(name))
    ["THEME", name, _, ..] => :add_theme(parse_name(name), parse_parents(words[2..]))
    ["PARENTS", theme, _, ..] => :set_parents(parse_name(theme), parse_parents(words[2..]))
    ["REMOVE-THEME", name] => :remove_theme(parse_name(name))
    ["PAIR", text, background] =>
      :pair(parse_name(text), parse_name(background), contrast.default_minimum)
    ["PAIR", text, background, minimum] =>
      :pair(parse_name(text), parse_name(background), parse_minimum(minimum))
    ["UNPAIR", text, background] => :unpair(parse_name(text), parse_name(background))
    [command, ..] if usage(command) is some(arguments) =>
      fail Refusal(:syntax, "{command} takes {arguments}")
    [] => fail Refusal(:syntax, "a step is empty")
    else => fail Refusal(:unknown, "that isn't a command")
  }
}

fn parse_name(word: Str) -> Name { Name.of(word) else fail Refusal(:syntax, "expected a name") }

fn parse_parents(words: [Str]) -> ParentNames {
  names = words.map(parse_name)
  if Set.of(names).size < names.size { fail Refusal(:syntax, "a parent is repeated") }
  ParentNames.of(names) else fail Refusal(:full, "a theme can have {max_parents} parents")
}

fn parse_minimum(word: Str) -> contrast.Minimum {
  contrast.parse_minimum(word) else fail Refusal(:syntax, "expected a ratio from 3 to 21")
}

fn parse_expression(words: [Str]) -> Expression<Name> { expression.parse(words.join(" ")) }
