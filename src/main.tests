// These tests run the real main on a simulated network, disk and clock.
import sim
import tasks
import server/scenarios {
  checkpoint, power_loss, send_sigterm, set_disk_fault, start, wait, write_bytes,
}
import ./model { listing, Model }
import ./scenes/helpers {
  add_long_names, patched, receive, restart, send, Stop, with_server, with_site,
}

with scenarios

test "an edit whose line is cut off by a dropped connection isn't made" {
  with_server(() => {
    expect write_bytes("ann", "COLOR ink #123", 1s).bytes() == ""
    scenarios.close("ann")
    expect send("bo", "SHOW base") == "OK 0"
  })
}

test "a refusal keeps the connection, but a line that isn't a command closes it" {
  with_server(() => {
    expect send("ann", "COLOR ink 8px\r\n\nSHOW base")
      == "ERR kind base: ink has to be a color\nOK 0"

    reply = write_bytes("ann", "HELLO\nCOLOR ink #111\n", 1s)
    expect reply.bytes() == "ERR unknown that isn't a command\n"
    expect reply.is_closed()
    expect send("bo", "SHOW base") == "OK 0"
  })
}

test "a line can have 512 KB, and one that's longer closes the connection" {
  with_server(() => {
    expect send("cy", "THEMES".pad_end(512 << 10)) == "OK 1\nbase"
    expect send("cy", "THEMES".pad_end((512 << 10) + 1)) == "ERR long a line can have 524288 bytes"

    reply = write_bytes("ann", "SIZE gap 8px{" ".repeat(512 << 10)}\n", 1s)
    expect reply.bytes() == "ERR long a line can have 524288 bytes\n"
    expect reply.is_closed()
    expect send("bo", "SHOW base") == "OK 0"
  })
}

test "when two editors add the same name at once, only one succeeds" {
  with_server(() => {
    replies = simulate(only: [], () => tasks.map(["ann", "bo"], who => send(who, "SIZE gap 8px")))
    expect replies.sorted() == ["ERR exists gap is taken", "OK"]
  })
}

test "when two editors make two themes each other's parent at once, only one succeeds" {
  with_server(() => {
    expect send("ann", "THEME sports base; THEME dark base") == "OK"
    edits = [("ann", "PARENTS sports dark"), ("bo", "PARENTS dark sports")]
    replies = simulate(only: [], () => tasks.map(edits, ((who, line)) => send(who, line)))

    (loser, themes) = if replies[0] == "OK" {
      ("dark", "sports dark\ndark base")
    } else {
      ("sports", "sports base\ndark sports")
    }

    expect replies.sorted() == ["ERR cycle {loser}: it would descend from itself", "OK"]
    expect send("cy", "THEMES") == "OK 3\nbase\n{themes}"
  })
}

test "when two edits are each readable but clash together, only one is accepted" {
  with_server(() => {
    for line in ["COLOR ink #000", "COLOR paper #fff", "PAIR ink paper"] {
      expect send("ann", line) == "OK"
    }

    edits = [("ann", "SET base ink #666"), ("bo", "SET base paper #999")]
    replies = simulate(only: [], () => tasks.map(edits, ((who, line)) => send(who, line)))
    expect replies.sorted()
      == ["ERR contrast base: ink #666666 on paper #999999 is 2.01, and needs 4.50", "OK"]
  })
}

test "a shutdown doesn't wait for an idle client" {
  with_server(() => {
    expect send("ann", "SHOW base") == "OK 0"
    since = checkpoint()
    send_sigterm()
    expect since.exit_codes() == [0]
    expect checkpoint().at - since.at < 1000
  })
}

test "a preview that opens while two people edit ends up matching a fresh one" {
  with_site(() => {
    watch = "WATCH sports ink muted gap"
    requests = [
      ("sports", watch),
      ("ann", "SET base ink #111; SET base gap 1px\nSET base gap 8px"),
      ("bo", "SET sports ink #222\nSET base paper #eee"),
    ]
    replies = simulate(only: [], () => tasks.map(requests, ((who, lines)) => send(who, lines)))

    fresh = send("fresh", watch)
    expect fresh == "OK 3\nink #222222\nmuted #747474\ngap 8px"
    expect patched("{replies[0]}\n{receive("sports")}") == patched(fresh)
  })
}

test "a pattern that opens while two people add and remove names ends up matching a fresh one" {
  with_site(() => {
    requests = [
      ("sports", "WATCH sports m* s*"),
      ("ann", "SIZE s1 gap\nREMOVE muted\nSET base gap 1px"),
      ("bo", "SIZE s2 2px\nRENAME s2 s3\nFORGET s2"),
    ]
    replies = simulate(only: [], () => tasks.map(requests, ((who, lines)) => send(who, lines)))

    fresh = send("fresh", requests[0].1)
    expect fresh == "OK 2\ns1 1px\ns3 2px"
    shown = patched("{replies[0]}\n{receive("sports")}")
    expect shown.filter((_, value) => value != "unset") == patched(fresh)
  })
}

// ## Combining themes

fn every_listing(connection: Str) -> List<Text> {
  themes = ["base", "sports", "dark", "sports-dark", "derby"]
  lines = themes.flat_map(theme => ["SHOW {theme}", "ORDER {theme}", "CLASHES {theme}"])
  (lines + ["THEMES", "PAIRS", "FORMER"]).map(line => send(connection, line))
}

fn combine_sports_and_dark() {
  for line in [
    "COLOR ink #111; COLOR paper #fff; COLOR brand #036; COLOR link brand; SIZE gap 8px; "
      + "PAIR ink paper; PAIR link paper",
    "THEME sports base; SET sports brand #063; SET sports gap 12px",
    "THEME dark base; SET dark ink #eee; SET dark paper #222; SET dark link blend(brand, #fff, 60%)",
    "THEME sports-dark sports dark; THEME derby sports-dark",
  ] {
    expect send("ann", line) == "OK"
  }

  expect send("ann", "SHOW sports-dark") == """
    OK 5
    brand #006633 sports #006633
    gap 12px sports 12px
    ink #eeeeee dark #eeeeee
    link #99c2ad dark blend(brand, #ffffff, 60%)
    paper #222222 dark #222222
    """
  expect send("ann", "ORDER derby") == "OK 5\nderby\nsports-dark\nsports\ndark\nbase"
  expect send("ann", "CLASHES derby") == "OK 0"
}

const unreadable = "ERR contrast sports-dark: ink #002200 on paper #000000 is 1.22, and needs 4.50"

fn edit_and_reorder_parents() {
  expect send("ann", "SET dark paper #000") == "OK"
  expect receive("derby") == "PATCH 1\npaper #000000"
  expect send("ann", "SET sports ink #020") == unreadable
  expect send("ann", "SET dark gap 10px") == "OK"
  expect receive("derby") == ""
  expect send("ann", "CLASHES derby") == "OK 1\ngap sports dark"

  expect send("ann", "PARENTS sports-dark dark sports") == "OK"
  expect receive("derby") == "PATCH 1\ngap 10px"
  expect send("ann", "SET sports ink #020") == "OK"
  expect receive("derby") == ""
  expect send("ann", "CLASHES derby") == "OK 2\ngap dark sports\nink dark sports"
  expect send("ann", "SET sports-dark gap 12px") == "OK"
  expect receive("derby") == "PATCH 1\ngap 12px"
  expect send("ann", "CLASHES derby") == "OK 1\nink dark sports"
}

fn try_refused_edits() {
  before = every_listing("ann")
  expect send("ann", "PARENTS sports-dark sports dark") == unreadable
  for (line, refusal) in [
    ("SET sports link #030; SET sports brand link", "cycle sports-dark: brand -> link -> brand"),
    ("PARENTS sports derby; PARENTS sports base", "cycle sports:"),
    ("PARENTS base dark", "cycle base:"),
    ("REMOVE-THEME sports", "used "),
    ("THEME x dark dark", "syntax "),
    ("THEME x dark nope", "missing "),
    ("ORDER x", "missing "),
  ] {
    expect send("ann", line).starts_with("ERR {refusal}")
  }

  expect every_listing("ann") == before
  expect receive("derby") == ""
}

// The parents of each are the eight before it, so there are far too many paths to follow them all.
fn add_dense_themes() {
  steps = List.filled_by(92, i => {
    parents = List.filled_by(i + 1, earlier => "t{earlier + 1}").last_items(8).join(" ")
    "THEME t{i + 2} {parents}"
  })

  expect send("bo", "THEME t1 base; {steps.join("; ")}") == "OK"
  expect send("bo", "ORDER t93") == listing(List.filled_by(93, i => "t{93 - i}") + ["base"])
  expect send("bo", "PARENTS t1 t93").starts_with("ERR cycle t1:")
  expect send("bo", "PARENTS t93 t1 t2 t3 t4 t5 t6 t7 t8 t9").starts_with("ERR full ")
}

fn combine_and_convert_themes() {
  combine_sports_and_dark()
  expect send("derby", "WATCH derby ink paper link gap")
    == "OK 4\nink #eeeeee\npaper #222222\nlink #99c2ad\ngap 12px"
  edit_and_reorder_parents()
  try_refused_edits()

  expect send("ann", "THEME late base dark") == "OK"
  expect send("ann", "ORDER late") == "OK 3\nlate\ndark\nbase"
  expect send("ann", "THEME print base; PARENTS sports print") == "OK"
  expect receive("derby") == ""

  restart(each(Stop.all))
  expect send("bo", "THEMES") == """
    OK 7
    base
    sports print
    dark base
    sports-dark dark sports
    derby sports-dark
    late base dark
    print base
    """
  expect send("bo", "ORDER derby") == "OK 6\nderby\nsports-dark\ndark\nsports\nprint\nbase"
  add_dense_themes()
}

test "themes are combined and converted while a preview stays open" {
  with_server(combine_and_convert_themes)
}

// ## Patterns in combined themes

// The preview's reply, with " / " between its lines.
fn gallery(line: Str) -> Text { send("gallery", line).replace("\n", " / ") }

fn expect_news(edit_line: Str, news: Str) {
  expect send("bo", edit_line) == "OK"
  expect receive("gallery").replace("\n", " / ") == news
}

fn watch_buttons() {
  buttons = "COLOR btn.bg brand; COLOR btn.text #fff; SIZE btn.pad scale(gap, 0.5); "
    + "SIZE btn-wide 20rem; SIZE gutter scale(gap, 2); RENAME gutter column-gap"
  expect send("bo", buttons) == "OK"
  expect gallery("WATCH derby btn.*") == "OK 3 / btn.bg #006633 / btn.pad 6px / btn.text #ffffff"

  expect_news("SET sports brand #052", "PATCH 1 / btn.bg #005522")
  expect_news("SET dark ink #ddd", "")
  expect_news("SET sports-dark gap 16px", "PATCH 1 / btn.pad 8px")

  expect gallery("WATCH derby btn.text nope btn* ink")
    == "OK 6 / btn.text #ffffff / nope unset / btn-wide 20rem / btn.bg #005522 / btn.pad 8px / "
      + "ink #dddddd"

  expect gallery("WATCH base ink* g*") == "OK 3 / ink #111111 / gap 8px / gutter 16px"
  expect gallery("WATCH base *")
    == "OK 11 / brand #003366 / btn-wide 20rem / btn.bg #003366 / btn.pad 4px / btn.text #ffffff / "
      + "column-gap 16px / gap 8px / gutter 16px / ink #111111 / link #003366 / paper #ffffff"
}

fn try_refused_watches() {
  expect gallery("WATCH t93 zz*") == "OK 0"
  expect_news("REMOVE-THEME t93", "GONE t93")

  expect gallery("WATCH dark p*") == "OK 1 / paper #000000"
  for line in ["WATCH dark *.bg", "WATCH dark btn**", "WATCH dark 9*", "WATCH d* ink"] {
    expect gallery(line).starts_with("ERR syntax ")
  }

  expect send("bo", "REMOVE btn*").starts_with("ERR syntax ")
  expect gallery("WATCH nope *").starts_with("ERR missing ")
  expect_news("SET dark paper #111", "PATCH 1 / paper #111111")
}

fn watch_the_most_names() {
  for steps in List.filled_by(4_989, i => "SIZE s{i + 1} 1px").chunks(1_000) {
    expect_news(steps.join("; "), "")
  }

  reply = gallery("WATCH base * s* ink")
  expect reply.starts_with("OK 5000 / ") and reply.ends_with(" / s999 1px")
  longer = gallery("WATCH base * nope")
  expect longer.starts_with("OK 5001 / ") and longer.ends_with(" / nope unset")
}

fn reload_after_a_rename() {
  lines = gallery("WATCH base *").strip_prefix("OK 5000 / ") else panic("expected 5,000 names")
  expect_news("RENAME s1 u1", "PATCH 1 / u1 1px")
  expect send("reloaded", "WATCH base *").replace("\n", " / ") == "OK 5001 / {lines} / u1 1px"
  expect send("reloaded", "WATCH base{" ink".repeat(5_001)}")
    == "ERR full a watch can have 5000 words"
}

test "a gallery watches those themes by patterns" {
  with_server(() => {
    combine_and_convert_themes()
    watch_buttons()
    try_refused_watches()
    watch_the_most_names()
    reload_after_a_rename()
  })
}

// ## Requests that are sent without waiting for replies

// Sends edits that set `gap` to 1px, 2px and so on up to 5px, to a disk that takes 2 s for each.
fn send_five_edits(connection: Str) {
  set_disk_fault(:slow(2s))
  lines = List.filled_by(5, i => "SET base gap {i + 1}px\n")
  expect write_bytes(connection, lines.join(""), 100ms).bytes() == ""
}

test "an edit is confirmed once it's saved, though others are waiting behind it" {
  with_site(() => {
    send_five_edits("ann")
    wait(5s)
    expect send("bo", "WATCH base gap") == "OK 1\ngap 2px"
    expect write_bytes("ann", "", 100ms).bytes() == "OK\nOK\n"
  })
}

// A close looks like a client that has only finished sending, until a reply to it has bounced.
test "when a connection drops, the edit that's being saved and the next are made, and no more" {
  with_site(() => {
    send_five_edits("ann")
    scenarios.close("ann")
    wait(5s)
    expect send("bo", "WATCH base gap") == "OK 1\ngap 2px"

    expect send("ann", "SET base gap 99px") == "OK"
    wait(1m)
    expect receive("bo") == "PATCH 1\ngap 99px"
  })
}

// Draws a few requests of every kind. Each edit that's accepted gives `gap` a new size.
fn random_requests() -> List<Text> {
  List.filled_by(2 + Sim.below(6), i => {
    edit_line = "SET base gap {10 + i}px"
    sim.one_of([edit_line, edit_line, "SET base gap gap", "PAIRS", "WATCH base gap", "SIZE"])
  })
}

fn count_replies(received: Str) -> Size {
  received.lines().count(line => line.starts_with("OK") or line.starts_with("ERR"))
}

// The sizes that these requests give `gap`, in order.
fn gaps_set_by(requests: [Text]) -> List<Text> {
  requests.filter(line => line.ends_with("px")).map(line => line.trim_prefix("SET base gap "))
}

test "a crash leaves one edit in doubt at most, and a dropped connection two" (_seed: u64) {
  with_site(() => {
    requests = random_requests()
    set_disk_fault(:slow(2s), optional: true)
    first = write_bytes("ann", "{requests.join("\n")}\n", 100ms).bytes()
    wait(2s * Sim.below(4) + 1s)
    answered = count_replies((first + write_bytes("ann", "", 100ms).bytes()).utf8_lossy())

    set_disk_fault(:ok)
    crash = sim.one_of<Stop?>([none, none, :kill, :power_loss])
    if crash is some(stop) { restart(stop) } else { scenarios.close("ann") }
    wait(1m)

    confirmed = gaps_set_by(requests[..answered]).last() else "8px"
    in_doubt = gaps_set_by(requests[answered..]).first_items(if crash is none { 2 } else { 1 })
    gap = send("bo", "WATCH base gap").trim_prefix("OK 1\ngap ")
    expect gap == confirmed or in_doubt.has(gap)
  })
}

// ## Time limits

fn is_closed(connection: Str) -> Bool { write_bytes(connection, "", 100ms).is_closed() }

test "a connection that isn't watching is closed after an hour's silence, and no sooner" {
  with_site(() => {
    expect send("bo", each("PAIRS", "WATCH dark gap\nREMOVE-THEME dark")).starts_with("OK 1")
    wait(1h - 5s)
    expect not is_closed("bo")
    wait(10s)
    expect is_closed("bo")
  })
}

test "a line has 30 seconds to arrive, however it trickles in and whatever is sent meanwhile" {
  with_site(() => {
    expect send("bo", each("PAIRS", "WATCH base ink", "WATCH base gap")).starts_with("OK 1")
    expect not write_bytes("bo", "SET base ink #111", 100ms).is_closed()
    for size in 1..=3 {
      wait(9s)
      expect send("ann", "SET base gap {size}px") == "OK"
      expect not write_bytes("bo", " ", 100ms).is_closed()
    }

    wait(4s)
    expect is_closed("bo")
    expect send("ann", "WATCH base ink") == "OK 1\nink #000000"
  })
}

test "a preview that reads nothing for a minute is closed, and no sooner" {
  with_site(() => {
    expect send("slow", add_long_names()).starts_with("OK 500\n")
    for size in 10..14 { expect send("ann", "SET base gap {size}px") == "OK" }

    pause = each(55s, 65s)
    wait(pause)
    expect is_closed("slow") == (pause > 1m)
  })
}

test "a client has that minute to read a large listing too, if there aren't many others" {
  with_site(() => {
    _ = add_long_names()
    set_disk_fault(:slow(2s))  // The edit holds the listings back until the client stops reading.
    expect write_bytes("slow", "SET base gap 9px\n{"SHOW dark\n".repeat(5)}", 100ms).bytes() == ""

    pause = each(55s, 65s)
    wait(pause)
    expect is_closed("slow") == (pause > 1m)
  })
}

// ## Against the model

// A preview's connection, and the model as it was when that was last up to date.
type Watcher { connection: Text, theme: Text, words: List<Text>, seen: Model }

fn watch_some_theme(connection: Str, expected: Model) -> Watcher {
  theme = sim.one_of(expected.themes())
  words = sim.one_of([model.names, model.random_words(), model.random_words()])
  expect send(connection, "WATCH {theme} {words.join(" ")}") == listing(expected.view(theme, words))
  Watcher { connection, theme, words, seen: expected }
}

// Checks that it was sent just what the last edit changed. Returns false once its theme is gone.
fn Watcher.check_news(edit self, expected: Model) -> Bool {
  news = receive(@connection)
  if not expected.themes().has(@theme) {
    expect news == "GONE {@theme}"
    return false
  }

  changed = expected.patch(@seen, @theme, @words)
  expect news == if changed.is_empty() { "" } else { listing(changed, "PATCH") }
  @seen = expected
  true
}

test "replies and patches are the model's, and a restart changes nothing" (_seed: u64) {
  with_server(() => {
    var expected = Model()
    for run in 0..3 {
      editor = "editor {run}"
      var watcher = watch_some_theme("preview {run}", expected)
      for _ in 0..15 {
        expected.try_edit(line => send(editor, line))
        if not watcher.check_news(expected) {
          watcher = watch_some_theme("preview {run}", expected)
        }
      }

      restart(sim.one_of(Stop.all))
      expected.check_listings(line => send("reader {run}", line))
    }
  })
}
