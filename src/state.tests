import ./helpers { send, state_after }

test "an edit reaches every value that's built on it" {
  var state = state_after([
    "COLOR ink #000",
    "COLOR muted blend(ink, #fff, 40%)",
    "COLOR caption muted",
    "SIZE gap 8px",
    "SIZE gutter scale(gap, 1.5)",
  ])
  expect send(edit state, "SET ink #00f") == "OK"
  expect send(edit state, "SET gap 1rem") == "OK"
  expect send(edit state, "SHOW") == """
    OK 5
    caption #6666ff muted
    gap 1rem 1rem
    gutter 1.5rem scale(gap, 1.5)
    ink #0000ff #0000ff
    muted #6666ff blend(ink, #ffffff, 40%)
    """
}

test "a value can be set to refer to one that was added after it" {
  var state = state_after(["SIZE a 1px", "SIZE b 2px", "SET a scale(b, 2)"])
  expect send(edit state, "SHOW") == "OK 2\na 4px scale(b, 2)\nb 2px 2px"
}

test "a circular reference is refused, even if it has no weight" {
  var state = state_after(["COLOR a #000", "COLOR b a", "COLOR c b"])
  expect send(edit state, "SET a c") == "ERR cycle a -> c -> b -> a"
  expect send(edit state, "SET a blend(#fff, b, 0%)") == "ERR cycle a -> b -> a"
  expect send(edit state, "COLOR d d") == "ERR cycle d -> d"
}

test "a refused edit is told why" {
  var state = state_after(["COLOR ink #000", "SIZE gap 8px", "SIZE wide scale(gap, 1000)"])
  for (line, reply) in [
    ("NOPE", "unknown that isn't a command"),
    ("COLOR", "syntax COLOR takes name expression"),
    ("COLOR 2tone #000", "syntax expected a name"),
    ("COLOR red", "syntax expected a name, a color or a size"),
    ("SIZE ink 1px", "exists ink is taken"),
    ("SET inc #000", "missing no value is called inc"),
    ("SET ink paper", "missing no value is called paper"),
    ("SET ink gap", "kind ink has to be a color"),
    ("SET ink blend(gap, #000, 5%)", "kind ink blends a size"),
    ("SET gap scale(#000, 2)", "kind gap scales a color"),
    ("SET gap 1001px", "range wide is out of range"),
  ] {
    expect send(edit state, line) == "ERR {reply}"
  }
}
