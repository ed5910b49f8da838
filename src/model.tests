// Compares the workbench with a slow, plain model of SPEC.md, over long runs of random edits. The
// model shares no code with it: it goes by names, resolves by recursion and uses floats.
import sim
import ./helpers { send, state_after }
import ./name { Name }
import ./preview { Preview }
import ./state { State }

// With so few of each, edits often collide. Every color is a gray, so one number stands for it.
const names: List<Text> = ["a", "b", "c", "d", "e"]
const themes: List<Text> = ["base", "sports", "opinion", "dark"]
const grays: List<Int> = [0, 1, 118, 119, 254, 255]

type Formula = gray(Int) | same_as(Text) | mix(Text, Text, percent: Int)

type Action =
  | add(name: Text, formula: Formula)
  | set(theme: Text, name: Text, formula: Formula)
  | inherit(theme: Text, name: Text)
  | rename(name: Text, new_name: Text)
  | forget(name: Text)
  | add_theme(theme: Text, parent: Text)
  | remove_theme(theme: Text)
  | pair(text: Text, background: Text)
  | unpair(text: Text, background: Text)

fn random_action() -> Action {
  (theme, name, other) = (sim.one_of(themes), sim.one_of(names), sim.one_of(names))
  formula: Formula = match Sim.below(4) {
    0 => :same_as(other)
    1 => :mix(other, sim.one_of(names), Sim.below(101))
    else => :gray(sim.one_of(grays))
  }

  match Sim.below(16) {
    0 => :add(name, formula)
    1 | 2 => :inherit(theme, name)
    3 => :rename(name, other)
    4 => :forget(name)
    5 | 6 => :add_theme(theme, sim.one_of(themes))
    7 => :remove_theme(theme)
    8 => :pair(name, other)
    9 => :unpair(name, other)
    else => :set(theme, name, formula)
  }
}

fn css(gray: Int) -> Text { "#{gray.hex(2).repeat(3)}" }

fn Formula.text(self) -> Text {
  match self {
    :gray(gray) => css(gray)
    :same_as(name) => name
    :mix(from, to, percent) => "blend({from}, {to}, {percent}%)"
  }
}

fn Action.text(self) -> Text {
  match self {
    :add(name, formula) => "COLOR {name} {formula.text()}"
    :set(theme, name, formula) => "SET {theme} {name} {formula.text()}"
    :inherit(theme, name) => "INHERIT {theme} {name}"
    :rename(name, new_name) => "RENAME {name} {new_name}"
    :forget(name) => "FORGET {name}"
    :add_theme(theme, parent) => "THEME {theme} {parent}"
    :remove_theme(theme) => "REMOVE-THEME {theme}"
    :pair(text, background) => "PAIR {text} {background}"
    :unpair(text, background) => "UNPAIR {text} {background}"
  }
}

// ## The model

// Everything is kept under a value's key, which is a text that no client sees.
type Model {
  keys: Map<Text, Text> = Map(),     // By each name that works.
  current: Map<Text, Text> = Map(),  // Each key's current name.
  parents: Map<Text, Text> = Map.of_pairs([("base", "")]),
  formulas: Map<(Text, Text), Formula> = Map(),  // By theme and key.
  pairs: Set<(Text, Text)> = Set(),
}

type Invalid {}

fn ensure(holds: Bool) {
  if not holds { fail Invalid {} }
}

fn Model.key(self, name: Text) -> Text { @keys.get(name) else fail Invalid {} }

fn Model.with_keys(self, formula: Formula) -> Formula {
  match formula {
    :gray(_) => formula
    :same_as(name) => :same_as(@key(name))
    :mix(from, to, percent) => :mix(@key(from), @key(to), percent)
  }
}

fn Model.act(edit self, action: Action) {
  match action {
    :add(name, formula) => {
      ensure(not @keys.has(name))
      key = "key {@current.size}"
      @keys[name] = key
      @current[key] = name
      @formulas[("base", key)] = @with_keys(formula)
    }
    :set(theme, name, formula) => {
      ensure(@parents.has(theme))
      @formulas[(theme, @key(name))] = @with_keys(formula)
    }
    :inherit(theme, name) =>
      ensure(theme != "base" and @formulas.swap_remove((theme, @key(name))) is not none)
    :rename(name, new_name) => {
      key = @key(name)
      ensure(@keys.get_or_insert(new_name, key) == key)
      @current[key] = new_name
    }
    :forget(name) => {
      ensure(@current[@key(name)] != name)
      @keys.swap_remove(name)
    }
    :add_theme(theme, parent) => {
      ensure(@parents.has(parent) and not @parents.has(theme))
      @parents[theme] = parent
    }
    :remove_theme(theme) => {
      ensure(theme != "base" and not @parents.values().has(theme))
      ensure(@parents.swap_remove(theme) is not none)
      @formulas.retain((place, _) => place.0 != theme)
    }
    :pair(text, background) => @pairs.add((@key(text), @key(background)))
    :unpair(text, background) => {
      pair = (@key(text), @key(background))
      ensure(@pairs.has(pair))
      @pairs.swap_remove(pair)
    }
  }
}

fn Model.formula(self, theme: Text, key: Text) -> Formula {
  @formulas.get((theme, key)) else @formula(@parents[theme], key)
}

// Returns none if the references go on for longer than they could without a cycle.
fn Model.gray(self, theme: Text, key: Text, depth: Int = 0) -> Int? {
  if depth > names.size { return none }
  match @formula(theme, key) {
    :gray(gray) => gray
    :same_as(other) => @gray(theme, other, depth + 1)
    :mix(from, to, percent) => {
      (first, second) = (try @gray(theme, from, depth + 1), try @gray(theme, to, depth + 1))
      (F64(first) + F64((second - first) * percent) / 100.0).round().to_int()
    }
  }
}

fn luminance(gray: Int) -> F64 {
  c = F64(gray) / 255.0
  if c <= 0.04045 { c / 12.92 } else { ((c + 0.055) / 1.055).pow(2.4) }
}

fn Model.trouble_in(self, theme: Text) -> Text? {
  if @current.any((key, _) => @gray(theme, key) is none) { return "cycle" }
  for (text, background) in @pairs {
    light =
      [text, background].map(key => luminance(@gray(theme, key) else panic("no cycle")) + 0.05)
    if max(light[0] / light[1], light[1] / light[0]) < 4.5 { return "contrast" }
  }

  none
}

// Makes the edit if it's right to, and checks the workbench's reply to it.
fn Model.judge(edit self, actions: [Action], reply: Str) {
  var draft = copy self
  for action in actions {
    draft.act(action) catch _ {
      expect reply.words().get(1) is some("missing" | "exists" | "used")
      return
    }
  }

  refusals = draft.parents.filter_map((theme, _) => "ERR {try draft.trouble_in(theme)} {theme}:")
  if refusals.is_empty() {
    expect reply == "OK"
    self = draft
  } else {
    expect refusals.any(refusal => reply.starts_with(refusal))
  }
}

// The lines that a fresh preview gets.
fn Model.view(self, theme: Text, used: [Text]) -> List<Text> {
  used.map(name => {
    key = @keys.get(name) else return "{name} unset"
    "{name} {css(@gray(theme, key) else panic("no cycle"))}"
  })
}

// ## The comparison

// A preview, and what the model says that its client has.
type Client { preview: Preview, used: List<Text>, lines: List<Text> }

fn connect(state: State, model: Model, theme: Text) -> Client {
  used = names.filter(_ => Sim.below(4) > 0)
  fresh = preview.open(state, Name(theme), used.map(name => Name(name)))
  expect preview.lines(fresh.shown) == model.view(theme, used)
  Client { preview: fresh, used, lines: model.view(theme, used) }
}

fn Client.catch_up(edit self, state: State, model: Model) {
  fresh = model.view(@preview.theme, @used)
  changed = fresh.filter(line => not @lines.has(line))
  expect @preview.has_news(state) == not changed.is_empty()
  expect preview.lines(@preview.catch_up(state)) == changed
  @lines = fresh
}

test "edits are judged, and previews are patched, just as the model says" (_seed: u64) {
  var state = state_after([]), model = Model {}, clients = List<Client>()
  start: List<Action> = [
    :add("a", :gray(0)),
    :add("b", :gray(255)),
    :add("c", :same_as("a")),
    :pair("c", "b"),
  ]
  for round in 0..100 {
    actions = if round == 0 {
      start
    } else {
      List.filled_by(1 + Sim.below(2), _ => random_action())
    }

    model.judge(actions, send(edit state, actions.map(action => action.text()).join("; ")))

    clients.retain(client => model.parents.has(client.preview.theme))
    for edit client in clients {
      if Sim.below(3) > 0 { client.catch_up(state, model) }  // A slow one skips some edits.
    }

    if round % 5 == 0 {
      clients.push(connect(state, model, sim.one_of(model.parents.keys())))
    }
  }
}
