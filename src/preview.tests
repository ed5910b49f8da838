// What a preview costs. Its lines are compared with the model's in model.tests.
import runtime
import sim
import ./helpers { state_after }

// Every name has the same length, so one that's followed by a star covers just itself.
const names = List.filled_by(900, i => "s{i.zero_pad(3)}")

// Steps are counted, and not timed, so a busy machine makes no difference.
fn steps_so_far() -> Int {
  runtime.read(:test_steps) else panic("a test's steps are counted")
}

// The work for one preview when the state changes: a patch, and a look for more news.
fn steps_to_patch(words: [Text], before: State, after: State) -> Int {
  :watch(theme, parsed) = protocol.parse("WATCH base {words.join(" ")}") else panic("it's a watch")
  var preview = open(before, theme, parsed)
  start = steps_so_far()
  for at in preview.catch_up(after) { _ = preview.line(at) }
  expect not preview.has_news(after)
  steps_so_far() - start
}

// A site in which all of the names exist, or most, or about half.
fn random_site(size: Str) -> State {
  missing_percent = sim.one_of([0, 1, 50])
  present = names.filter(_ => Sim.below(100) < 100 - missing_percent)
  state_after([(["SIZE gap {size}"] + present.map(name => "SIZE {name} gap")).join(";")])
}

test "words take at most twice the work in one preview as in many small ones" (_seed: u64) {
  (before, after) = (random_site("1px"), random_site("2px"))
  pattern_percent = sim.one_of([1, 50, 100])
  plain = sim.one_of([names, names.reversed()])
  words = plain.map(name => if Sim.below(100) < pattern_percent { "{name}*" } else { name })
  apart = words.chunks(30).map(few => steps_to_patch(few, before, after)).sum()
  expect steps_to_patch(words, before, after) <= 2 * apart
}
