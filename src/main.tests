// These tests run the real main on a simulated network, disk and clock.
import sim
import tasks
import server/scenarios {
  checkpoint, power_loss, send_sigterm, set_disk_fault, start, wait, write_bytes,
}
import ./model { listing, Model }
import ./scenes/helpers {
  add_long_names, patched, receive, restart, send, Stop, with_server, with_site,
}

with scenarios

// ## Combining themes

fn every_listing(connection: Str) -> List<Text> {
  themes = ["base", "sports", "dark", "sports-dark", "derby"]
  lines = themes.flat_map(theme => ["SHOW {theme}", "ORDER {theme}", "CLASHES {theme}"])
  (lines + ["THEMES", "PAIRS", "FORMER"]).map(line => send(connection, line))
}

fn combine_sports_and_dark() {
  for line in [
    "COLOR ink #111; COLOR paper #fff; COLOR brand #036; COLOR link brand; SIZE gap 8px; "
      + "PAIR ink paper; PAIR link paper",
    "THEME sports base; SET sports brand #063; SET sports gap 12px",
    "THEME dark base; SET dark ink #eee; SET dark paper #222; SET dark link blend(brand, #fff, 60%)",
    "THEME sports-dark sports dark; THEME derby sports-dark",
  ] {
    expect send("ann", line) == "OK"
  }

  expect send("ann", "SHOW sports-dark") == """
    OK 5
    brand #006633 sports #006633
    gap 12px sports 12px
    ink #eeeeee dark #eeeeee
    link #99c2ad dark blend(brand, #ffffff, 60%)
    paper #222222 dark #222222
    """
  expect send("ann", "ORDER derby") == "OK 5\nderby\nsports-dark\nsports\ndark\nbase"
  expect send("ann", "CLASHES derby") == "OK 0"
}

const unreadable = "ERR contrast sports-dark: ink #002200 on paper #000000 is 1.22, and needs 4.50"

fn edit_and_reorder_parents() {
  expect send("ann", "SET dark paper #000") == "OK"
  expect receive("derby") == "PATCH 1\npaper #000000"
  expect send("ann", "SET sports ink #020") == unreadable
  expect send("ann", "SET dark gap 10px") == "OK"
  expect receive("derby") == ""
  expect send("ann", "CLASHES derby") == "OK 1\ngap sports dark"

  expect send("ann", "PARENTS sports-dark dark sports") == "OK"
  expect receive("derby") == "PATCH 1\ngap 10px"
  expect send("ann", "SET sports ink #020") == "OK"
  expect receive("derby") == ""
  expect send("ann", "CLASHES derby") == "OK 2\ngap dark sports\nink dark sports"
  expect send("ann", "SET sports-dark gap 12px") == "OK"
  expect receive("derby") == "PATCH 1\ngap 12px"
  expect send("ann", "CLASHES derby") == "OK 1\nink dark sports"
}

fn try_refused_edits() {
  before = every_listing("ann")
  expect send("ann", "PARENTS sports-dark sports dark") == unreadable
  for (line, refusal) in [
    ("SET sports link #030; SET sports brand link", "cycle sports-dark: brand -> link -> brand"),
    ("PARENTS sports derby; PARENTS sports base", "cycle sports:"),
    ("PARENTS base dark", "cycle base:"),
    ("REMOVE-THEME sports", "used "),
    ("THEME x dark dark", "syntax "),
    ("THEME x dark nope", "missing "),
    ("ORDER x", "missing "),
  ] {
    expect send("ann", line).starts_with("ERR {refusal}")
  }

  expect every_listing("ann") == before
  expect receive("derby") == ""
}

// The parents of each are the eight before it, so there are far too many paths to follow them all.
fn add_dense_themes() {
  steps = List.filled_by(92, i => {
    parents = List.filled_by(i + 1, earlier => "t{earlier + 1}").last_items(8).join(" ")
    "THEME t{i + 2} {parents}"
  })

  expect send("bo", "THEME t1 base; {steps.join("; ")}") == "OK"
  expect send("bo", "ORDER t93") == listing(List.filled_by(93, i => "t{93 - i}") + ["base"])
  expect send("bo", "PARENTS t1 t93").starts_with("ERR cycle t1:")
  expect send("bo", "PARENTS t93 t1 t2 t3 t4 t5 t6 t7 t8 t9").starts_with("ERR full ")
}

fn combine_and_convert_themes() {
  combine_sports_and_dark()
  expect send("derby", "WATCH derby ink paper link gap")
    == "OK 4\nink #eeeeee\npaper #222222\nlink #99c2ad\ngap 12px"
  edit_and_reorder_parents()
  try_refused_edits()

  expect send("ann", "THEME late base dark") == "OK"
  expect send("ann", "ORDER late") == "OK 3\nlate\ndark\nbase"
  expect send("ann", "THEME print base; PARENTS sports print") == "OK"
  expect receive("derby") == ""

  restart(each(Stop.all))
  expect send("bo", "THEMES") == """
    OK 7
    base
    sports print
    dark base
    sports-dark dark sports
    derby sports-dark
    late base dark
    print base
    """
  expect send("bo", "ORDER derby") == "OK 6\nderby\nsports-dark\ndark\nsports\nprint\nbase"
  add_dense_themes()
}

test "themes are combined and converted while a preview stays open" {
  with_server(combine_and_convert_themes)
}
