// Compares the workbench with a slow, plain model of SPEC.md, over long runs of random edits. The
// model shares no code with it: it goes by names, resolves by recursion and uses floats.
import sim
import ./helpers { send, state_after }
import ./preview { Preview }
import ./protocol
import ./state { State }

type Kind = color | size

// Amounts and factors are in ten-thousandths, and percentages and ratios in hundredths.
type Outcome = color(channels: List<Int>) | size(amount: Int, unit: Text)

type Formula =
  | given(Outcome)
  | same_as(Text)
  | mix(Formula, Formula, percent: Int)
  | times(Formula, factor: Int)

type Action =
  | add(kind: Kind, name: Text, formula: Formula)
  | set(theme: Text, name: Text, formula: Formula)
  | inherit(theme: Text, name: Text)
  | rename(name: Text, new_name: Text)
  | forget(name: Text)
  | remove(name: Text)
  | add_theme(theme: Text, parents: List<Text>)
  | set_parents(theme: Text, parents: List<Text>)
  | remove_theme(theme: Text)
  | pair(text: Text, background: Text, ratio: Int?)
  | unpair(text: Text, background: Text)

fn decimal(units: Int, places: Size) -> Text {
  (F64(units) / F64(10.pow(places))).to_fixed(places).without_trailing_zeros()
}

fn Outcome.text(self) -> Text {
  match self {
    :color(channels) => "#{channels.map(level => level.hex(2)).join("")}"
    :size(amount, unit) => "{decimal(amount, 4)}{unit}"
  }
}

fn Formula.text(self) -> Text {
  match self {
    :given(outcome) => outcome.text()
    :same_as(name) => name
    :mix(from, to, percent) => "blend({from.text()}, {to.text()}, {decimal(percent, 2)}%)"
    :times(size, factor) => "scale({size.text()}, {decimal(factor, 4)})"
  }
}

fn Action.text(self) -> Text {
  match self {
    :add(kind, name, formula) => "{kind.name.upper_ascii()} {name} {formula.text()}"
    :set(theme, name, formula) => "SET {theme} {name} {formula.text()}"
    :inherit(theme, name) => "INHERIT {theme} {name}"
    :rename(name, new_name) => "RENAME {name} {new_name}"
    :forget(name) => "FORGET {name}"
    :remove(name) => "REMOVE {name}"
    :add_theme(theme, parents) => "THEME {theme} {parents.join(" ")}"
    :set_parents(theme, parents) => "PARENTS {theme} {parents.join(" ")}"
    :remove_theme(theme) => "REMOVE-THEME {theme}"
    :pair(text, background, none) => "PAIR {text} {background}"
    :pair(text, background, some(ratio)) => "PAIR {text} {background} {decimal(ratio, 2)}"
    :unpair(text, background) => "UNPAIR {text} {background}"
  }
}

// ## The model

// Everything is kept under a value's key, which is a text that no client sees.
pub type Model {
  keys: Map<Text, Text> = Map(),  // By each name that works.
  current: Map<Text, Text> = Map(),  // Each key's current name.
  kinds: Map<Text, Kind> = Map(),  // By every key that there has ever been.
  parents: Map<Text, List<Text>> = Map.of_pairs([("base", [])]),  // By theme, oldest first.
  formulas: Map<(Text, Text), Formula> = Map(),  // By theme and key.
  ratios: Map<(Text, Text), Int> = Map(),  // By the keys of text and background.
}

pub fn Model.new() -> Model { Model {} }

pub fn Model.themes(self) -> List<Text> { @parents.keys() }

type Reason = missing | exists | used | kind | range | cycle | contrast

fn ensure(holds: Bool, reason: Reason) {
  if not holds { fail reason }
}

fn Model.key(self, name: Text) -> Text { @keys.get(name) else fail Reason.missing }

fn Model.color_key(self, name: Text) -> Text {
  ensure(@kinds[@key(name)] is :color, :kind)
  @key(name)
}

fn Formula.renamed(self, new_name: fn(Text) -> Text fails Reason) -> Formula {
  match self {
    :given(_) => self
    :same_as(name) => :same_as(new_name(name))
    :mix(from, to, percent) => :mix(from.renamed(new_name), to.renamed(new_name), percent)
    :times(size, factor) => :times(size.renamed(new_name), factor)
  }
}

fn Model.with_keys(self, formula: Formula) -> Formula { formula.renamed(name => @key(name)) }

fn Model.act(edit self, action: Action) {
  match action {
    :add(kind, name, formula) => {
      ensure(not @keys.has(name), :exists)
      key = "key {@kinds.size}"
      @keys[name] = key
      @current[key] = name
      @kinds[key] = kind
      @formulas[("base", key)] = @with_keys(formula)
    }
    :set(theme, name, formula) => {
      ensure(@parents.has(theme), :missing)
      @formulas[(theme, @key(name))] = @with_keys(formula)
    }
    :inherit(theme, name) =>
      ensure(theme != "base" and @formulas.swap_remove((theme, @key(name))) is not none, :missing)
    :rename(name, new_name) => {
      key = @key(name)
      ensure(@keys.get_or_insert(new_name, key) == key, :exists)
      @current[key] = new_name
    }
    :forget(name) => {
      ensure(@current[@key(name)] != name, :used)
      @keys.swap_remove(name)
    }
    :remove(name) => {
      key = @key(name)
      ensure(not @ratios.any((pair, _) => pair.0 == key or pair.1 == key), :used)
      @keys.retain((_, owner) => owner != key)
      @current.swap_remove(key)
      @formulas.retain((place, _) => place.1 != key)
    }
    :add_theme(theme, parents) => {
      ensure(not @parents.has(theme), :exists)
      ensure(parents.all(parent => @parents.has(parent)), :missing)
      @parents[theme] = parents
    }
    :set_parents(theme, parents) => {
      ensure(([theme] + parents).all(each => @parents.has(each)), :missing)
      ensure(not parents.any(parent => @order(parent).has(theme)), :cycle)
      @parents[theme] = parents
    }
    :remove_theme(theme) => {
      ensure(@parents.has(theme), :missing)
      ensure(theme != "base" and not @parents.values().flatten().has(theme), :used)
      @parents.retain((other, _) => other != theme)
      @formulas.retain((place, _) => place.0 != theme)
    }
    :pair(text, background, ratio) =>
      @ratios[(@color_key(text), @color_key(background))] = ratio else 450
    :unpair(text, background) =>
      ensure(@ratios.swap_remove((@key(text), @key(background))) is not none, :missing)
  }
}

fn Model.order(self, theme: Text) -> List<Text> {
  places = [theme] + @parents[theme].flat_map(parent => @order(parent))
  var order = List<Text>()
  for at, name in places {
    if places.find_last(name) == at { order.push(name) }
  }

  order
}

// The themes in the order that define the value. The first of them wins.
fn Model.definers(self, theme: Text, key: Text) -> List<Text> {
  @order(theme).filter(each => @formulas.has((each, key)))
}

fn Model.source(self, theme: Text, key: Text) -> Text { @definers(theme, key)[0] }

fn Model.formula(self, theme: Text, key: Text) -> Formula { @formulas[(@source(theme, key), key)] }

// `path` is the keys whose references led to this formula.
fn Model.is_circular(self, theme: Text, formula: Formula, path: [Text]) -> Bool {
  match formula {
    :given(_) => false
    :same_as(key) => path.has(key)
      or (@current.has(key) and @is_circular(theme, @formula(theme, key), path + [key]))
    :mix(from, to, _) => @is_circular(theme, from, path) or @is_circular(theme, to, path)
    :times(size, _) => @is_circular(theme, size, path)
  }
}

fn nearest(number: F64) -> Int { number.round().to_int() else panic("that's a small number") }

// The theme mustn't have a cycle.
fn Model.outcome(self, theme: Text, key: Text) -> Outcome {
  ensure(@current.has(key), :used)
  outcome = @work_out(theme, @formula(theme, key))
  ensure((outcome is :color(_)) == (@kinds[key] is :color), :kind)
  outcome
}

fn Model.work_out(self, theme: Text, formula: Formula) -> Outcome {
  match formula {
    :given(outcome) => outcome
    :same_as(key) => @outcome(theme, key)
    :mix(from, to, percent) => {
      :color(first) = @work_out(theme, from) else fail Reason.kind
      :color(second) = @work_out(theme, to) else fail Reason.kind
      :color(List.filled_by(3, i => {
        nearest(F64(first[i]) + F64((second[i] - first[i]) * percent) / 10_000.0)
      }))
    }
    :times(size, factor) => {
      :size(amount, unit) = @work_out(theme, size) else fail Reason.kind
      scaled = nearest(F64(amount) * F64(factor) / 10_000.0)
      ensure(scaled.abs() <= 1_000_000 * 10_000, :range)
      :size(scaled, unit)
    }
  }
}

fn luminance(outcome: Outcome) -> F64 {
  :color(channels) = outcome else panic("only colors are paired")
  light = channels.map(level => {
    c = F64(level) / 255.0
    if c <= 0.04045 { c / 12.92 } else { ((c + 0.055) / 1.055).pow(2.4) }
  })

  0.2126 * light[0] + 0.7152 * light[1] + 0.0722 * light[2]
}

// Several values may each have a problem of their own, and a refusal may give any one of those.
fn Model.problems_in(self, theme: Text) -> List<Reason> {
  if @current.any((key, _) => @is_circular(theme, :same_as(key), [])) { return [:cycle] }

  var problems = List<Reason>()
  for key, _ in @current {
    _ = @outcome(theme, key) catch reason { problems.push(reason) }
  }

  if not problems.is_empty() { return problems }

  for (text, background), ratio in @ratios {
    light = [text, background].map(key => luminance(@outcome(theme, key)) + 0.05)

    // The allowance is for floats, in which black on white needn't come to quite 21.
    if max(light[0] / light[1], light[1] / light[0]) + 1e-9 < F64(ratio) / 100.0 {
      return [:contrast]
    }
  }

  []
}

// Makes the edit if it's right to, and checks the workbench's reply to it.
fn Model.judge(edit self, actions: [Action], reply: Str) {
  var draft = copy self
  for action in actions {
    draft.act(action) catch reason {
      expect reply.starts_with("ERR {reason.name} ")
      if reason is :cycle and action is :set_parents(theme, _) {
        expect reply.starts_with("ERR cycle {theme}:")
      }

      return
    }
  }

  for theme, _ in draft.parents {
    refusals = draft.problems_in(theme).map(reason => "ERR {reason.name} {theme}:")
    if not refusals.is_empty() {
      expect refusals.any(refusal => reply.starts_with(refusal))
      return
    }
  }

  expect reply == "OK"
  self = draft
}

// Puts some of the known names in each pattern's place, and drops the repeats.
fn written_out(words: [Text], known: [Text]) -> List<Text> {
  var written = List<Text>()
  for word in words {
    (start, star) = word.cut('*')
    covered = if star is none { [word] } else { known.filter(name => name.starts_with(start)) }
    for name in covered.sorted() { written.push_unique(name) }
  }

  written
}

fn Model.line(self, theme: Text, name: Text) -> Text {
  key = @keys.get(name) else return "{name} unset"
  "{name} {@outcome(theme, key).text()}"
}

// The lines that a fresh preview gets.
pub fn Model.view(self, theme: Text, words: [Text]) -> List<Text> {
  written_out(words, @keys.keys()).map(name => @line(theme, name))
}

// The patch for a preview that was last up to date with `before`. It's what it would get if it had
// written out every name that there could be.
pub fn Model.patch(self, before: Model, theme: Text, words: [Text]) -> List<Text> {
  written_out(words, names)
    .filter(name => @line(theme, name) != before.line(theme, name))
    .map(name => @line(theme, name))
}

fn Model.descends_from(self, theme: Text, ancestor: Text) -> Bool {
  @parents[theme].any(parent => parent == ancestor or @descends_from(parent, ancestor))
}

fn Model.clashes(self, theme: Text) -> List<Text> {
  @current.filter_map((key, name) => {
    definers = @definers(theme, key)
    hidden = definers[1..].filter(other => not @descends_from(definers[0], other))
    if hidden.is_empty() { none } else { ([name, definers[0]] + hidden).join(" ") }
  })
}

pub fn listing(lines: [Text], heading: Str = "OK") -> Text {
  (["{heading} {lines.size}"] + lines).join("\n")
}

// Checks all that the workbench can list, so that no step can change what it doesn't name.
pub fn Model.check_listings(self, ask: fn(Str) -> Text) {
  expect ask("THEMES") == listing(@parents.map((theme, parents) => ([theme] + parents).join(" ")))

  pairs = @ratios.map(((text, background), ratio) => {
    "{@current[text]} {@current[background]} {(F64(ratio) / 100.0).to_fixed(2)}"
  })

  expect ask("PAIRS") == listing(pairs.sorted())

  former = @keys.filter_map((name, key) => {
    if @current[key] == name { none } else { "{name} {@current[key]}" }
  })

  expect ask("FORMER") == listing(former.sorted())

  for theme, _ in @parents {
    values = @current.map((key, name) => {
      formula = @formula(theme, key).renamed(other => @current[other])
      "{name} {@outcome(theme, key).text()} {@source(theme, key)} {formula.text()}"
    })

    expect ask("SHOW {theme}") == listing(values.sorted())
    expect ask("ORDER {theme}") == listing(@order(theme))
    expect ask("CLASHES {theme}") == listing(@clashes(theme).sorted())
  }
}

// ## Random edits

// With so few of each, edits often collide. Some names begin with others.
pub const names: List<Text> = ["a", "b", "c", "d", "e", "a.b", "a-b", "da"]
const patterns: List<Text> = ["*", "a*", "a.*", "a-b*", "b*", "d*", "da*", "z*"]
const themes: List<Text> = ["base", "sports", "opinion", "dark", "live"]

// On white, 118 just meets a ratio of 4.5, and 119 just misses it.
const grays: List<Int> = [0, 1, 118, 119, 254, 255]
const ratios: List<Int?> = [none, none, 300, 454, 455, 700, 2100]
const amounts: List<Int> = [0, 1, -1, 12_500, 80_000, -200, 10_000_000, 10_000_000_000]
const factors: List<Int> = [0, 5_000, -5_000, 10_000, 10_001, 15_000, 3_333, 10_000_000]

const first_edit: List<Action> = [
  :add(:color, "a", :given(:color([0, 0, 0]))),
  :add(:color, "b", :given(:color([255, 255, 255]))),
  :add(:color, "c", :same_as("a")),
  :add(:size, "d", :given(:size(80_000, "px"))),
  :add(:size, "e", :times(:same_as("d"), 15_000)),
  :pair("c", "b", none),
]

// Most edits would be refused at once if they were drawn blindly, so this usually picks what fits.
fn usually(fitting: [Text], all: [Text]) -> Text {
  sim.one_of(if fitting.is_empty() or Sim.below(8) == 0 { all } else { fitting })
}

fn Model.random_name(self, kind: Kind) -> Text {
  usually(names.filter(name => @keys.get(name) is some(key) and @kinds[key] == kind), names)
}

fn Model.random_formula(self, kind: Kind, depth: Int = 0) -> Formula {
  match (kind, Sim.below(8)) {
    (_, 0..=2) => :same_as(@random_name(kind))
    (:color, 3 | 4) if depth < 2 => {
      percent = sim.one_of([0, 5_000, 10_000, Sim.below(10_001)])
      :mix(@random_formula(kind, depth + 1), @random_formula(kind, depth + 1), percent)
    }
    (:color, 5 | 6) => :given(:color(List.filled(3, sim.one_of(grays))))
    (:color, _) => :given(:color(List.filled_by(3, _ => Sim.below(256))))
    (:size, 3 | 4) if depth < 2 => :times(@random_formula(kind, depth + 1), sim.one_of(factors))
    (:size, _) => :given(:size(sim.one_of(amounts), sim.one_of(["px", "rem", "em"])))
  }
}

fn Model.random_parents(self) -> List<Text> {
  Set.of(List.filled_by(1 + Sim.below(3), _ => usually(@parents.keys(), themes))).keys()
}

fn Model.random_action(self) -> Action {
  kind = sim.one_of(Kind.all)
  (theme, name) = (usually(@parents.keys(), themes), @random_name(kind))
  new_name = usually(names.filter(candidate => not @keys.has(candidate)), names)
  defined_here = @keys.keys().filter(candidate => @formulas.has((theme, @keys[candidate])))
  match Sim.below(24) {
    0 | 1 => :add(kind, new_name, @random_formula(kind))
    2 => :inherit(theme, usually(defined_here, names))
    3 | 4 => :rename(name, sim.one_of([new_name, @random_name(kind)]))
    5 => :forget(usually(@keys.keys().filter(former => @current[@keys[former]] != former), names))
    6 | 7 => :remove(name)
    8 | 9 => :add_theme(sim.one_of(themes), @random_parents())
    10 => :remove_theme(theme)
    11 | 12 => :pair(@random_name(:color), @random_name(:color), sim.one_of(ratios))
    13 if not @ratios.is_empty() => {
      (text, background) = sim.one_of(@ratios.keys())
      :unpair(usually([@current[text]], names), usually([@current[background]], names))
    }
    14 | 15 => :set_parents(theme, @random_parents())
    16 => :add_theme(
      usually(themes.filter(each => not @parents.has(each)), themes),
      @random_parents(),
    )
    else => :set(theme, name, @random_formula(kind))
  }
}

// The other actions seldom leave many themes that override the same values, so these do little
// else.
fn Model.random_inheritance(self) -> Action {
  (theme, kind) = (sim.one_of(@parents.keys()), sim.one_of(Kind.all))
  match Sim.below(4) {
    0 if @parents.size < 8 => :add_theme("t{@parents.size}", @random_parents())
    0 | 1 => :set_parents(theme, @random_parents())
    else => :set(theme, @random_name(kind), @random_formula(kind))
  }
}

// Sends one edit, and judges the reply.
pub fn Model.try_edit(edit self, ask: fn(Str) -> Text, is_inheritance: Bool = false) {
  actions = if @kinds.is_empty() {
    first_edit
  } else {
    List.filled_by(sim.one_of([1, 1, 2, 3]), _ => {
      if is_inheritance { @random_inheritance() } else { @random_action() }
    })
  }

  @judge(actions, ask(actions.map(action => action.text()).join("; ")))
}

// ## The comparison

// Half of all watches have only plain names.
pub fn random_words() -> List<Text> {
  if Sim.below(2) == 0 {
    return [sim.one_of(names)] + names.filter(_ => Sim.below(4) > 0)
  }

  List.filled_by(1 + Sim.below(5), _ => sim.one_of(names + patterns))
}

// A preview, and the model as it was when its client was last up to date.
type Client { preview: Preview, words: List<Text>, seen: Model }

fn all_lines(shown: Preview) -> List<Text> { List.filled_by(shown.size(), at => shown.line(at)) }

fn connect(state: State, model: Model, theme: Text) -> Client {
  words = random_words()
  :watch(name, parsed) =
    protocol.parse("WATCH {theme} {words.join(" ")}") else panic("it's a watch")
  fresh = preview.open(state, name, parsed)
  expect all_lines(fresh) == model.view(theme, words)
  Client { preview: fresh, words, seen: model }
}

fn Client.catch_up(edit self, state: State, model: Model) {
  changed = model.patch(@seen, @preview.theme, @words)
  expect @preview.has_news(state) == not changed.is_empty()
  patch = @preview.catch_up(state)
  expect patch.map(at => @preview.line(at)) == changed

  // It keeps no name that's gone past its next patch, however many come and go.
  var next = copy @preview
  expect next.catch_up(state).is_empty()
  expect all_lines(next).sorted() == model.view(@preview.theme, @words).sorted()
  @seen = model
}

fn compare_with_model(is_inheritance: Bool) {
  var state = state_after([]), model = Model(), clients = List<Client>()
  for round in 0..100 {
    model.try_edit(line => send(edit state, line), is_inheritance)
    model.check_listings(line => send(edit state, line))

    clients.retain(client => model.parents.has(client.preview.theme))
    for edit client in clients {
      if Sim.below(3) > 0 { client.catch_up(state, model) }  // A slow one skips some edits.
    }

    if round % 5 == 0 {
      clients.push(connect(state, model, sim.one_of(model.themes())))
    }
  }
}

test "edits are judged, and previews are patched, just as the model says" (_seed: u64) {
  compare_with_model(is_inheritance: false)
}

test "so are edits to themes that combine many others" (_seed: u64) {
  compare_with_model(is_inheritance: true)
}
