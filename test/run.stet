// Runs the built server on the largest site, over real sockets:
// - It fills every quota, and gives 99 themes eight parents each.
// - It patches 100 previews of every name, and previews that have the costliest patterns.
// - With little memory, it edits among large listings, has a cycle cut short, fills every
//   connection, and pipes in every listing from a crowd.
//
// The site is saved twice, before and after its themes are combined. Each stage begins by restoring
// one of those, so none depends on another's edits.
import io
import random
import tasks
import server/listener { Connection }
import ./client { ask, busy, expect_line, expect_text, listing, read_line, read_message }
import ./largest_site {
  add_largest_site, chain, chain_lines, name, recolor_chain, token_count, watch_chain,
}
import ./server { with_client, with_clients, with_editor, with_server }

// ## The two sites

// `plain` is as `add_largest_site` leaves it, and `combined` has had `combine_themes` too.
type Site = plain | combined

fn Site.folder(self) -> Path {
  if self is :plain { "plain" } else { "combined" }
}

fn keep_as(site: Site) { io.rename("data", site.folder()) }

fn restore(site: Site) {
  io.remove_tree("data")
  io.make_folders("data")
  for file in io.list_names(site.folder()) { io.copy_file("{site.folder()}/{file}", "data/{file}") }
}

fn save_sites() {
  with_editor(editor => {
    time_dense_themes(edit editor)
    add_largest_site(edit editor)
  })

  keep_as(:plain)

  restore(:plain)
  with_editor("256M", editor => combine_themes(edit editor))
  keep_as(:combined)
}

// The eight themes before this one, or as many as there are, oldest first.
fn parents_of(theme: Int) -> Text {
  List.filled_by(theme - 1, i => "t{i + 1}").last_items(8).join(" ")
}

// This needs an empty site, and leaves it empty.
fn time_dense_themes(edit editor: Connection) {
  steps = List.filled_by(98, i => "THEME t{i + 2} {parents_of(i + 2)}")
  start = Clock.monotonic()
  ask(edit editor, "THEME t1 base;{steps.join(";")}", "OK")
  if Clock.monotonic() - start > 1s { panic("combining themes took over a second") }

  removals = List.filled_by(99, i => "REMOVE-THEME t{99 - i}")
  ask(edit editor, removals.join(";"), "OK")
}

// Makes the four themes that override the whole chain into branches, which all the rest combine.
fn combine_themes(edit editor: Connection) {
  steps = List.filled_by(1_000, i => {
    theme = i % 99 + 1
    "PARENTS t{theme} {if theme <= 4 { "base" } else { parents_of(theme) }}"
  })

  ask(edit editor, steps.join(";"), "OK")
  ask(edit editor, "PARENTS t1 t99", "ERR cycle t1: it would descend from itself")
  crowd = List.filled_by(75_000, i => "t{i}").join(" ")
  ask(edit editor, "PARENTS t1 {crowd}", "ERR full a theme can have 8 parents")

  ask(edit editor, "ORDER t99", "OK 100")
  for theme in reverse 5..100 { expect_line(edit editor, "t{theme}") }
  for theme in ["t1", "t2", "t3", "t4", "base"] { expect_line(edit editor, theme) }

  // t5's own overrides settle the first eight.
  clashes = List.filled_by(token_count - 10, i => "{name(i + 9)} t1 t2 t3 t4")
  ask(edit editor, "CLASHES t99", "OK {clashes.size}")
  for line in clashes.sorted() { expect_line(edit editor, line) }
}

// ## Previews

const preview_count = 100
const circular_edit = "SET base {chain[0]} {chain[chain.size - 1]}"

fn patch_many_previews() {
  restore(:plain)
  with_server(() => with_clients(preview_count, previews => with_client(editor => {
    watch_chain(edit previews)
    recolor_chain(edit editor, edit previews, "#123456")

    editor.send("{circular_edit}\n")
    refusal = read_line(edit editor)
    if not refusal.starts_with("ERR cycle base: ") { panic("a cycle wasn't refused") }

    editor.send("SHOW t99\n")
    read_values(edit editor)
    ask(edit editor, "WATCH base{" a".repeat(5_001)}", "ERR full a watch can have 5000 words")
  })))

  with_server(() => with_clients(preview_count, previews => watch_chain(edit previews, "#123456")))
}

// Reads the reply to a SHOW.
fn read_values(edit reader: Connection) {
  expect_line(edit reader, "OK {token_count}")
  for _ in 1..token_count { _ = read_line(edit reader) }
  expect_line(edit reader, "paper #ffffff base #ffffff")
}

// The first preview has as many of the longest patterns as it may, the second repeats the widest,
// and the third has one of each length.
fn watch_by_patterns() {
  requests = [
    (chain.sorted() + ["paper"]).map(each => "{each}*").join(" "),
    List.filled(5_000, "*").join(" "),
    List.filled_by(65, i => "{name(0)[..64 - i]}*").join(" "),
  ]

  restore(:combined)
  with_server("256M", () => with_clients(requests.size, previews => with_client(editor => {
    reply = listing("OK", chain_lines("#000000").sorted() + ["paper #ffffff"])
    for i, edit preview in previews {
      preview.send("WATCH t99 {requests[i]}\n")
      expect_text(edit preview, reply)
    }

    // One edit changes nearly every value, and takes a name away.
    ask(edit editor, "SET base {name(0)} #222222; RENAME paper page; FORGET paper", "OK")
    for i, edit preview in previews {
      page: List<Text> = if i == 0 { [] } else { ["page #ffffff"] }  // The first doesn't cover it.
      patch = listing("PATCH", chain_lines("#222222").sorted() + page + ["paper unset"])
      expect_text(edit preview, patch)
    }
  })))
}

// ## Little memory

const reader_count = 30  // Their listings of the largest site come to 200 MB.

fn edit_among_listings() {
  restore(:plain)
  with_server("256M", () => with_clients(1 + reader_count, clients => {
    for edit reader in clients[1..] { reader.send("SHOW t99\n") }
    tasks.each(edit clients, (index, client) => {
      if index > 0 { return read_values(edit client) }
      ask(edit client, "SET base {name(0)} #111111", "OK")
    })
  }))

  with_server("256M", () => with_clients(1, previews => watch_chain(edit previews, "#111111")))
}

fn refuse_a_long_cycle() {
  restore(:plain)
  with_server("256M", () => with_client(editor => with_client(reader => {
    editor.send("{circular_edit}\n")
    whole = read_line(edit editor)
    if not whole.ends_with(" -> {name(0)}") { panic("a cycle was cut, though there was room") }

    ask(edit reader, "SHOW t99", "OK {token_count}")  // It leaves the rest unread.
    first_names = whole.split_text(" -> ").list()[..14].join(" -> ")
    ask(edit editor, circular_edit, "{first_names} -> ...")
  })))
}

const max_connections = 128  // Each is allowed 1 MB, out of half of the memory.

fn watch_paper(edit preview: Connection, color: Str) {
  preview.send("WATCH base paper\n")
  expect_text(edit preview, "OK 1\npaper {color}\n")
}

fn fill_every_connection() {
  restore(:plain)
  with_server("256M", () => with_clients(max_connections, previews => {
    for edit preview in previews { watch_paper(edit preview, "#ffffff") }
    with_client(latecomer => ask(edit latecomer, "SET base paper #eee", busy))

    // Nobody lost their place, and the latecomer's edit wasn't made.
    ask(edit previews[0], "SET base paper #fefefe", "OK")
    for edit preview in previews { expect_text(edit preview, "PATCH 1\npaper #fefefe\n") }
  }))

  with_server("256M", () => with_client(preview => watch_paper(edit preview, "#fefefe")))
}

// Each client asks for every listing in some order, and may close its sending side. It has to get
// the same replies as a client that's alone.
fn pipe_in_a_crowd(memory: Setting) {
  restore(:combined)
  with_server(memory, () => with_clients(reader_count, clients => {
    requests = ["SHOW t99", "ORDER t99", "CLASHES t99", "THEMES", "PAIRS", "FORMER"]
    replies = requests.map(request => {
      clients[0].send("{request}\n")
      read_message(edit clients[0])
    })

    tasks.each(edit clients, (index, client) => {
      var rng = random.new(index), order = List.filled_by(requests.size, i => i)
      rng.shuffle(edit order)
      for i in order { client.send("{requests[i]}\n") }
      if rng.below(3) > 0 { Net.shutdown(client.socket) }
      for i in order { expect_text(edit client, replies[i]) }
    })
  }))
}

fn main() {
  save_sites()
  patch_many_previews()
  watch_by_patterns()
  edit_among_listings()
  refuse_a_long_cycle()
  fill_every_connection()
  pipe_in_a_crowd("256M")
  pipe_in_a_crowd("160M")
}
