// Runs the built server over real sockets, with every quota full, and then restarts it, also with
// little memory. It starts in an empty folder, with the program's path in PROGRAM and a free port
// in PORT.
import random
import tasks
import server/listener { Connection }
import ./client { ask, busy, expect_line, expect_text, listing, read_line, read_message }
import ./largest_site {
  add_largest_site, chain, chain_lines, name, recolor_chain, token_count, watch_chain,
}
import ./server { with_client, with_clients, with_editor, with_server }

const preview_count = 100

// ## The largest site

fn edit_under_load(edit editor: Connection, edit previews: [Connection]) {
  add_dense_themes(edit editor)
  add_largest_site(edit editor)

  watch_chain(edit previews)
  recolor_chain(edit editor, edit previews, "#123456")

  editor.send("SET base {name(0)} {name(token_count - 2)}\n")
  if not read_line(edit editor).starts_with("ERR cycle base: ") { panic("a cycle wasn't refused") }

  ask(edit editor, "SHOW t99", "OK {token_count}")
  for _ in 0..token_count { _ = read_line(edit editor) }
  ask(edit editor, "WATCH base{" a".repeat(5_001)}", "ERR full a watch can have 5000 words")
}

// ## Several parents

// The eight themes before this one, or as many as there are, oldest first.
fn parents_of(theme: Int) -> Text {
  List.filled_by(theme - 1, i => "t{i + 1}").last_items(8).join(" ")
}

fn add_dense_themes(edit editor: Connection) {
  steps = List.filled_by(98, i => "THEME t{i + 2} {parents_of(i + 2)}")
  start = Clock.monotonic()
  ask(edit editor, "THEME t1 base;{steps.join(";")}", "OK")
  if Clock.monotonic() - start > 1s { panic("combining themes took over a second") }

  removals = List.filled_by(99, i => "REMOVE-THEME t{99 - i}")
  ask(edit editor, removals.join(";"), "OK")
}

// Makes the four themes that override the whole chain into branches, which all the rest combine.
fn combine_themes(edit editor: Connection) {
  steps = List.filled_by(1_000, i => {
    theme = i % 99 + 1
    "PARENTS t{theme} {if theme <= 4 { "base" } else { parents_of(theme) }}"
  })

  ask(edit editor, steps.join(";"), "OK")
  ask(edit editor, "PARENTS t1 t99", "ERR cycle t1: it would descend from itself")
  crowd = List.filled_by(75_000, i => "t{i}").join(" ")
  ask(edit editor, "PARENTS t1 {crowd}", "ERR full a theme can have 8 parents")

  ask(edit editor, "ORDER t99", "OK 100")
  for theme in reverse 5..100 { expect_line(edit editor, "t{theme}") }
  for theme in ["t1", "t2", "t3", "t4", "base"] { expect_line(edit editor, theme) }

  // t5's own overrides settle the first eight.
  clashes = List.filled_by(token_count - 10, i => "{name(i + 9)} t1 t2 t3 t4")
  ask(edit editor, "CLASHES t99", "OK {clashes.size}")
  for line in clashes.sorted() { expect_line(edit editor, line) }
}

// ## Patterns

// The first preview has as many of the longest patterns as it may, the second repeats the
// widest, and the third has one of each length.
fn watch_by_patterns(edit editor: Connection, edit previews: [Connection]) {
  names = chain.sorted() + ["paper"]
  requests = [
    names.map(each => "{each}*").join(" "),
    List.filled(5_000, "*").join(" "),
    List.filled_by(65, i => "{name(0)[..64 - i]}*").join(" "),
  ]

  reply = listing("OK", chain_lines("#111111").sorted() + ["paper #fefefe"])
  for i, words in requests {
    previews[i].send("WATCH t99 {words}\n")
    expect_text(edit previews[i], reply)
  }

  // One edit changes nearly every value, and takes a name away. The first preview doesn't cover
  // page.
  ask(edit editor, "SET base {name(0)} #222222; RENAME paper page; FORGET paper", "OK")
  for i, edit preview in previews {
    page: List<Text> = if i == 0 { [] } else { ["page #fefefe"] }
    patch = listing("PATCH", chain_lines("#222222").sorted() + page + ["paper unset"])
    expect_text(edit preview, patch)
  }
}

// ## Little memory

const reader_count = 30  // Their listings of the largest site come to 200 MB.

fn read_listing(edit reader: Connection) {
  expect_line(edit reader, "OK {token_count}")
  for _ in 1..token_count { _ = read_line(edit reader) }
  expect_line(edit reader, "paper #ffffff base #ffffff")
}

fn edit_among_listings(edit clients: [Connection]) {
  for edit reader in clients[1..] { reader.send("SHOW t99\n") }

  tasks.each(edit clients, (index, client) => {
    if index > 0 { return read_listing(edit client) }
    ask(edit client, "SET base {name(0)} #111111", "OK")
  })
}

// Each client asks for every listing in some order, and may close its sending side. It has to get
// the same replies as a client that's alone.
fn pipe_in_a_crowd(edit clients: [Connection]) {
  requests = ["SHOW t99", "ORDER t99", "CLASHES t99", "THEMES", "PAIRS", "FORMER"]
  replies = requests.map(request => {
    clients[0].send("{request}\n")
    read_message(edit clients[0])
  })

  tasks.each(edit clients, (index, client) => {
    var rng = random.new(index), order = List.filled_by(requests.size, i => i)
    rng.shuffle(edit order)
    for i in order { client.send("{requests[i]}\n") }
    if rng.below(3) > 0 { Net.shutdown(client.socket) }
    for i in order { expect_text(edit client, replies[i]) }
  })
}

fn refuse_a_long_cycle(edit editor: Connection, edit reader: Connection) {
  request = "SET base {name(0)} {name(token_count - 2)}\n"
  editor.send(request)
  whole = read_line(edit editor)
  if not whole.ends_with(" -> {name(0)}") { panic("a cycle was cut short, though there was room") }

  ask(edit reader, "SHOW t99", "OK {token_count}")  // It leaves the rest unread.
  ask(
    edit editor,
    request.trim_end(),
    "{whole.split_text(" -> ").list()[..14].join(" -> ")} -> ...",
  )
}

const max_connections = 128  // Each is allowed 1 MB, out of half of the memory.

fn fill_with_previews(edit previews: [Connection]) {
  for edit preview in previews {
    ask(edit preview, "WATCH base paper", "OK 1")
    expect_line(edit preview, "paper #ffffff")
  }

  with_client(latecomer => ask(edit latecomer, "SET base paper #eee", busy))

  // Nobody lost their place, and the latecomer's edit wasn't made.
  ask(edit previews[0], "SET base paper #fefefe", "OK")
  for edit preview in previews {
    expect_line(edit preview, "PATCH 1")
    expect_line(edit preview, "paper #fefefe")
  }
}

fn main() {
  with_server(() => with_clients(1 + preview_count, clients => {
    edit_under_load(edit clients[0], edit clients[1..])
  }))

  with_server(() => with_clients(preview_count, previews => watch_chain(edit previews, "#123456")))
  with_server("256M", () => {
    with_clients(1 + reader_count, clients => edit_among_listings(edit clients))
  })

  with_server("256M", () => {
    with_clients(2, clients => refuse_a_long_cycle(edit clients[0], edit clients[1]))
  })

  with_server("256M", () => {
    with_clients(max_connections, previews => fill_with_previews(edit previews))
  })

  with_editor("256M", editor => combine_themes(edit editor))
  with_server("256M", () => {
    with_clients(4, clients => watch_by_patterns(edit clients[0], edit clients[1..]))
  })

  with_server("256M", () => with_clients(reader_count, clients => pipe_in_a_crowd(edit clients)))
  with_server("160M", () => with_clients(reader_count, clients => pipe_in_a_crowd(edit clients)))
}
