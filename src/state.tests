import ./helpers { send, state_after }

test "an edit reaches every value that's built on it" {
  var state = state_after([
    "COLOR ink #000",
    "COLOR muted blend(ink, #fff, 40%)",
    "COLOR caption muted",
    "SIZE gap 8px",
    "SIZE gutter scale(gap, 1.5)",
  ])
  expect send(edit state, "SET base ink #00f") == "OK"
  expect send(edit state, "SET base gap 1rem") == "OK"
  expect send(edit state, "SHOW base") == """
    OK 5
    caption #6666ff base muted
    gap 1rem base 1rem
    gutter 1.5rem base scale(gap, 1.5)
    ink #0000ff base #0000ff
    muted #6666ff base blend(ink, #ffffff, 40%)
    """
}

test "a value can be set to refer to one that was added after it" {
  var state = state_after(["SIZE a 1px", "SIZE b 2px", "SET base a scale(b, 2)"])
  expect send(edit state, "SHOW base") == "OK 2\na 4px base scale(b, 2)\nb 2px base 2px"
}

test "a circular reference is refused, even if it has no weight" {
  var state = state_after(["COLOR a #000", "COLOR b a", "COLOR c b"])
  expect send(edit state, "SET base a c") == "ERR cycle base: a -> c -> b -> a"
  expect send(edit state, "SET base a blend(#fff, b, 0%)") == "ERR cycle base: a -> b -> a"
  expect send(edit state, "COLOR d d") == "ERR cycle base: d -> d"
}

test "a refused edit is told why" {
  var state = state_after(["COLOR ink #000", "SIZE gap 8px", "SIZE wide scale(gap, 1000)"])
  for (line, reply) in [
    ("NOPE", "unknown that isn't a command"),
    ("COLOR", "syntax COLOR takes name expression"),
    ("COLOR red #f00;", "syntax a step is empty"),
    ("COLOR red #f00; PAIRS", "syntax PAIRS takes a line of its own"),
    ("COLOR 2tone #000", "syntax expected a name"),
    ("COLOR red", "syntax expected a name, a color or a size"),
    ("SIZE ink 1px", "exists ink is taken"),
    ("PAIR ink gap", "kind gap isn't a color"),
    ("PAIR ink ink 2.99", "syntax expected a ratio from 3 to 21"),
    ("PAIR ink ink 21.01", "syntax expected a ratio from 3 to 21"),
    ("PAIR ink ink 3", "contrast base: ink #000000 on ink #000000 is 1.00, and needs 3.00"),
    ("UNPAIR ink ink", "missing ink on ink isn't a pair"),
    ("THEME base base", "exists base is taken"),
    ("THEME dark dark", "missing no theme is called dark"),
    ("SHOW dark", "missing no theme is called dark"),
    ("PARENTS dark base", "missing no theme is called dark"),
    ("PARENTS base base dark", "missing no theme is called dark"),
    ("CLASHES dark", "missing no theme is called dark"),
    ("ORDER dark", "missing no theme is called dark"),
    ("ORDER base; THEMES", "syntax ORDER takes a theme, on a line of its own"),
    ("SET dark ink #000", "missing no theme is called dark"),
    ("INHERIT base ink", "missing base doesn't override ink"),
    ("SET base inc #000", "missing no value is called inc"),
    ("SET base ink paper", "missing no value is called paper"),
    ("SET base ink gap", "kind base: ink has to be a color"),
    ("SET base ink blend(gap, #000, 5%)", "kind base: ink blends a size"),
    ("SET base gap scale(#000, 2)", "kind base: gap scales a color"),
    ("SET base gap 1001px", "range base: wide is out of range"),
  ] {
    expect send(edit state, line) == "ERR {reply}"
  }
}

// ## Themes

fn with_themes() -> State {
  state_after([
    "SIZE gap 8px",
    "SIZE gutter scale(gap, 2)",
    "THEME sports base",
    "THEME live sports",
    "THEME opinion base",
  ])
}

test "a theme takes the nearest definition, and works it out with its own values" {
  var state = with_themes()
  expect send(edit state, "THEMES") == "OK 4\nbase\nsports base\nlive sports\nopinion base"
  expect send(edit state, "SET sports gap 4px") == "OK"
  expect send(edit state, "SHOW live") == "OK 2\ngap 4px sports 4px\ngutter 8px base scale(gap, 2)"
  expect send(edit state, "SHOW opinion").starts_with("OK 2\ngap 8px base 8px\ngutter 16px")

  expect send(edit state, "SET live gap 2px") == "OK"
  expect send(edit state, "SHOW live").starts_with("OK 2\ngap 2px live 2px\ngutter 4px")

  expect send(edit state, "INHERIT live gap") == "OK"
  expect send(edit state, "INHERIT sports gap") == "OK"
  expect send(edit state, "SHOW live") == send(edit state, "SHOW base")
}

test "a cycle that only a descendant would have is refused, with that theme named" {
  var state = with_themes()
  expect send(edit state, "SET live gutter 1px") == "OK"
  expect send(edit state, "SET sports gap gutter") == "ERR cycle sports: gap -> gutter -> gap"
  expect send(edit state, "SET live gap gutter") == "OK"
  expect send(edit state, "INHERIT live gutter") == "ERR cycle live: gap -> gutter -> gap"

  expect send(edit state, "SET base gutter 3px") == "OK"
  expect send(edit state, "INHERIT live gutter") == "OK"
  expect send(edit state, "SET base gutter gap") == "ERR cycle live: gap -> gutter -> gap"
}

test "two themes can refer in opposite directions" {
  var state = with_themes()
  expect send(edit state, "SET opinion gutter 6px") == "OK"
  expect send(edit state, "SET opinion gap gutter") == "OK"
  expect send(edit state, "SHOW opinion") == "OK 2\ngap 6px opinion gutter\ngutter 6px opinion 6px"
}

test "a value has the same kind in every theme" {
  var state = with_themes()
  expect send(edit state, "SET live gap #000") == "ERR kind live: gap has to be a size"
}

// ## Several parents

fn with_branches() -> State {
  state_after([
    "SIZE gap 8px; SIZE gutter 16px",
    "THEME sports base; THEME dark base; THEME both sports dark",
  ])
}

test "an earlier parent wins, and a later one supplies what it leaves to base" {
  var state = with_branches()
  expect send(edit state, "SET sports gap 1px; SET dark gap 2px") == "OK"
  expect send(edit state, "SET dark gutter scale(gap, 3)") == "OK"
  expect send(edit state, "SHOW both") == "OK 2\ngap 1px sports 1px\ngutter 3px dark scale(gap, 3)"
  expect send(edit state, "ORDER both") == "OK 4\nboth\nsports\ndark\nbase"
  expect send(edit state, "ORDER base") == "OK 1\nbase"
}

test "an earlier parent never wins over its own descendant" {
  var state = with_branches()
  expect send(edit state, "THEME live sports; THEME late base sports live") == "OK"
  expect send(edit state, "SET sports gap 1px; SET live gap 2px") == "OK"
  expect send(edit state, "ORDER late") == "OK 4\nlate\nlive\nsports\nbase"
  expect send(edit state, "SHOW late").starts_with("OK 2\ngap 2px live 2px\n")
  expect send(edit state, "THEMES").ends_with("\nlate base sports live")
}

test "a combined theme can take a definition that none of its parents uses" {
  var state = with_branches()
  expect send(edit state, "THEME live sports; THEME mixed both live") == "OK"
  expect send(edit state, "SET sports gap 1px; SET dark gap 2px") == "OK"
  expect send(edit state, "ORDER mixed") == "OK 6\nmixed\nboth\ndark\nlive\nsports\nbase"
  expect send(edit state, "SHOW mixed").starts_with("OK 2\ngap 2px dark")
  expect send(edit state, each("SHOW both", "SHOW live")).starts_with("OK 2\ngap 1px sports")
}

test "a cycle that only a combination has is refused, whichever parent the edit was made in" {
  var state = with_branches()
  (first, second) = each(("sports", "dark"), ("dark", "sports"))
  expect send(edit state, "SET {first} gap gutter") == "OK"
  expect send(edit state, "SET {second} gutter gap") == "ERR cycle both: gap -> gutter -> gap"
  expect send(edit state, "REMOVE-THEME both; SET {second} gutter gap") == "OK"
  expect send(edit state, "THEME both sports dark") == "ERR cycle both: gap -> gutter -> gap"
}

test "a theme can't be removed while it's any of another's parents" {
  var state = with_branches()
  parent = each("sports", "dark")
  expect send(edit state, "REMOVE-THEME {parent}")
    == "ERR used another theme inherits from {parent}"
}

test "a theme has one to eight different parents, which exist" {
  var state = state_after([steps(9, i => "THEME t{i} base")])
  expect send(edit state, "THEME old base") == "OK"
  (command, theme, usage) = each(("THEME", "new", "name"), ("PARENTS", "old", "theme"))
  eight = "t0 t1 t2 t3 t4 t5 t6 t7"
  for (parents, reply) in [
    ("", "ERR syntax {command} takes {usage} parent..."),
    ("t0 t1 t0", "ERR syntax a parent is repeated"),
    ("t0 T1", "ERR syntax expected a name"),
    ("t0 nope", "ERR missing no theme is called nope"),
    ("{eight} t8", "ERR full a theme can have 8 parents"),
    ("{eight} t0", "ERR syntax a parent is repeated"),
    (eight, "OK"),
  ] {
    expect send(edit state, "{command} {theme} {parents}") == reply
  }
}

test "a clash lists every hidden theme that the winner doesn't descend from" {
  var state = with_branches()
  for line in [
    "THEME live sports; THEME night dark; THEME all live night; THEME other base",
    "SET live gap 1px; SET sports gap 2px; SET dark gap 1px; SET night gap 1px; SET other gap 5px",
    "SET dark gutter 1px; SET sports gutter 2px; RENAME gutter column",
  ] {
    expect send(edit state, line) == "OK"
  }

  expect send(edit state, "CLASHES all") == "OK 2\ncolumn sports dark\ngap live night dark"
  expect send(edit state, each("CLASHES base", "CLASHES live", "CLASHES night")) == "OK 0"
}

test "an override settles a clash for its own theme, and for those that inherit it" {
  var state = with_branches()
  expect send(edit state, "THEME derby both; SET sports gap 1px; SET dark gap 2px") == "OK"
  expect send(edit state, "SET derby gap 3px") == "OK"
  expect send(edit state, "CLASHES derby") == "OK 0"
  expect send(edit state, "CLASHES both") == "OK 1\ngap sports dark"

  expect send(edit state, "INHERIT derby gap; SET both gap 3px") == "OK"
  expect send(edit state, each("CLASHES both", "CLASHES derby")) == "OK 0"
}

// ## Changing parents

test "a theme that's given other parents keeps its overrides, its children and its place" {
  var state = with_branches()
  expect send(edit state, "THEME print base; SET print gap 3px; SET sports gutter gap") == "OK"
  expect send(edit state, "PARENTS sports print dark") == "OK"
  expect send(edit state, "THEMES")
    == "OK 5\nbase\nsports print dark\ndark base\nboth sports dark\nprint base"
  expect send(edit state, "ORDER both") == "OK 5\nboth\nsports\nprint\ndark\nbase"
  expect send(edit state, "SHOW both") == "OK 2\ngap 3px print 3px\ngutter 3px sports gap"

  expect send(edit state, "REMOVE-THEME print").starts_with("ERR used")
  expect send(edit state, "PARENTS sports base; REMOVE-THEME print") == "OK"
  expect send(edit state, "SHOW both") == "OK 2\ngap 8px base 8px\ngutter 8px sports gap"
}

test "no theme can descend from itself, even if a later step would undo it" {
  var state = with_branches()
  for (line, theme) in [
    ("PARENTS dark dark", "dark"),
    ("PARENTS dark base both", "dark"),
    ("PARENTS base base", "base"),
    ("PARENTS base both", "base"),
    ("PARENTS sports both; PARENTS sports base", "sports"),
    ("PARENTS sports dark; PARENTS dark sports", "dark"),
    ("THEME new both; PARENTS dark new; SET nope gap 1px", "dark"),
  ] {
    expect send(edit state, line) == "ERR cycle {theme}: it would descend from itself"
  }

  expect send(edit state, "PARENTS both base; PARENTS sports both") == "OK"
}

test "only the outcome of changing parents has to be free of circular references" {
  var state = with_branches()
  expect send(edit state, "PARENTS both sports; SET sports gap gutter; SET dark gutter gap") == "OK"
  expect send(edit state, "PARENTS both dark sports") == "ERR cycle both: gap -> gutter -> gap"
  expect send(edit state, "PARENTS both dark sports; SET both gap 1px") == "OK"
}

test "a refusal names the theme that was added first, even if it's a child of a later one" {
  var state = with_branches()
  expect send(edit state, "THEME print base; PARENTS dark print") == "OK"
  expect send(edit state, "SET print gap gap") == "ERR cycle dark: gap -> gap"
}

// ## Contrast

fn with_pair() -> State {
  state_after([
    "COLOR brand #000",
    "COLOR ink brand",
    "COLOR paper #fff",
    "PAIR ink paper",
    "THEME opinion base",
    "SET opinion paper #fed",
  ])
}

test "an edit to base that makes text unreadable in another theme is refused, with it named" {
  var state = with_pair()
  expect send(edit state, "SET base brand #767676")
    == "ERR contrast opinion: ink #767676 on paper #ffeedd is 4.00, and needs 4.50"
  expect send(edit state, "INHERIT opinion paper") == "OK"
  expect send(edit state, "SET base brand #767676") == "OK"
  expect send(edit state, "SET base brand #777").starts_with("ERR contrast base:")
}

test "dropping an override is checked like any other edit" {
  var state = with_pair()
  expect send(edit state, "SET opinion ink #000") == "OK"
  expect send(edit state, "SET base brand #767676") == "OK"
  expect send(edit state, "INHERIT opinion ink").starts_with("ERR contrast opinion:")
}

test "a pair's ratio can be changed, to one that every theme meets" {
  var state = with_pair()
  expect send(edit state, "PAIR ink paper 21").starts_with("ERR contrast opinion:")
  expect send(edit state, "PAIRS") == "OK 1\nink paper 4.50"
  expect send(edit state, "INHERIT opinion paper") == "OK"
  expect send(edit state, "PAIR ink paper 21") == "OK"
  expect send(edit state, "PAIRS") == "OK 1\nink paper 21.00"

  expect send(edit state, "UNPAIR ink paper") == "OK"
  expect send(edit state, "SET base ink paper") == "OK"
}

test "text and background can trade places in one edit, though not one at a time" {
  var state = with_pair()
  expect send(edit state, "THEME dark base") == "OK"
  expect send(edit state, each("SET dark ink #fff", "SET dark paper #000"))
    .starts_with("ERR contrast dark:")
  expect send(edit state, "SET dark ink #fff; SET dark paper #000") == "OK"
}

// ## Removing

test "a value can't be removed while a definition in any theme, or a pair, uses it" {
  var state = with_pair()
  expect send(edit state, each("REMOVE ink", "REMOVE paper")).ends_with(" is in a pair")
  expect send(edit state, "SET base ink #111; SET opinion ink brand") == "OK"
  expect send(edit state, "REMOVE brand")
    == "ERR used opinion: ink refers to a value that this edit removes"
  expect send(edit state, "REMOVE brand; COLOR brand #000").starts_with("ERR used opinion:")
  expect send(edit state, "REMOVE brand; INHERIT opinion ink") == "OK"
  expect send(edit state, "SET base ink brand") == "ERR missing no value is called brand"
}

test "a theme can be removed once it has no children, and its overrides go with it" {
  var state = with_themes()
  expect send(edit state, "SET sports gap 1px") == "OK"
  expect send(edit state, "REMOVE-THEME base") == "ERR used base defines every value"
  expect send(edit state, "REMOVE-THEME sports") == "ERR used another theme inherits from sports"
  expect send(edit state, "REMOVE-THEME live; REMOVE-THEME sports") == "OK"
  expect state.palette("sports") fails _

  expect send(edit state, "THEME sports opinion") == "OK"
  expect send(edit state, "SHOW sports") == send(edit state, "SHOW base")
  expect send(edit state, "THEMES") == "OK 3\nbase\nopinion base\nsports opinion"
}

// ## Renaming

test "definitions, overrides and pairs follow a rename" {
  var state = with_pair()
  expect send(edit state, "RENAME brand accent; RENAME paper page") == "OK"
  expect send(edit state, "SHOW opinion")
    == "OK 3\naccent #000000 base #000000\nink #000000 base accent\npage #ffeedd opinion #ffeedd"
  expect send(edit state, "PAIRS") == "OK 1\nink page 4.50"
  expect send(edit state, "FORMER") == "OK 2\nbrand accent\npaper page"
}

test "a former name is the same value, so it's no way around the contrast check" {
  var state = with_pair()
  expect send(edit state, "RENAME paper page") == "OK"
  expect send(edit state, "SET opinion paper #000")
    .starts_with("ERR contrast opinion: ink #000000 on page")
}

test "a former name is taken until it's forgotten, or its value is removed" {
  var state = state_after(["SIZE a 1px; SIZE b 2px; RENAME a c"])
  expect send(edit state, each("SIZE a 3px", "RENAME b a")) == "ERR exists a is taken"
  expect send(edit state, "RENAME b c") == "ERR exists c is taken"
  expect send(edit state, "FORGET c") == "ERR used c isn't a former name"
  expect send(edit state, each("FORGET a", "REMOVE a", "REMOVE c")) == "OK"
  expect send(edit state, "SIZE a 3px") == "OK"
}

test "removing a value doesn't free a name that it forgot and another value has taken" {
  var state = state_after(["SIZE a 1px; RENAME a b; FORGET a; SIZE a 2px; REMOVE b"])
  expect send(edit state, "SIZE a 3px") == "ERR exists a is taken"
}

test "a value can take back a former name, or keep its own" {
  var state = state_after(["SIZE a 1px; RENAME a b; RENAME b a; RENAME a a"])
  expect send(edit state, "SHOW base") == "OK 1\na 1px base 1px"
  expect send(edit state, "FORMER") == "OK 1\nb a"
}

// ## Quotas

fn steps(count: Size, step: fn(Int) -> Text) -> Text { List.filled_by(count, step).join(";") }

test "an edit can have 1,000 steps, a value 16 former names, and a site 100 themes" {
  var state = state_after(["SIZE a 1px"])
  expect send(edit state, steps(1_000, _ => "SET base a 2px")) == "OK"
  expect send(edit state, steps(1_001, _ => "SET base a 2px")).starts_with("ERR full")

  expect send(edit state, steps(16, i => "RENAME a a{i}")) == "OK"
  expect send(edit state, "RENAME a b").starts_with("ERR full")

  expect send(edit state, steps(99, i => "THEME t{i} base")) == "OK"
  expect send(edit state, "THEME extra base").starts_with("ERR full")
}

test "a forgotten name doesn't count toward the 16" {
  var state = state_after(["SIZE a 1px", steps(16, i => "RENAME a a{i}")])
  expect send(edit state, "FORGET a0; RENAME a b") == "OK"
  expect send(edit state, "RENAME a c").starts_with("ERR full")
}

test "a name can have 64 bytes, of just the allowed characters" {
  var state = state_after(["SIZE {"a".repeat(64)} 1px", "SIZE az09-_. 1px"])
  name = each("a".repeat(65), "-a", "_a", "aB", "a:b", "a#", "a(", "a,b", "aé")
  expect send(edit state, "SIZE {name} 1px") == "ERR syntax expected a name"
}
