// Edits a site that the server has too little memory for.
import random
import tasks
import server/listener { Connection }
import ./client { apply, ask, busy, expect_closed, expect_line, expect_text, read_line }
import ./server { with_client, with_clients, with_server }

// Sends an edit on a new connection, and returns whether it was made.
fn try_edit(line: Str) -> Bool {
  with_client(editor => {
    editor.send("{line}\n")
    reply = read_line(edit editor)
    if reply == "OK" { return true }
    if reply != busy { panic("an edit was answered {reply}") }
    expect_closed(edit editor)
    false
  })
}

fn add_sizes_and_themes(edit editor: Connection) {
  apply(edit editor, List.filled_by(5_000, i => "SIZE s{i} 1px"), steps_per_edit: 1_000)
  themes = List.filled_by(98, i => "THEME t{i + 2} t{i + 1}")
  ask(edit editor, "THEME t1 base;{themes.join(";")}", "OK")
}

fn patch_repeated_words(edit preview: Connection, edit editor: Connection) {
  preview.send("WATCH t98 s0 s0* s0\n")
  expect_text(edit preview, "OK 1\ns0 3px\n")
  ask(edit editor, "SET base s0 4px; RENAME s0 s0.new", "OK")
  expect_text(edit preview, "PATCH 2\ns0 4px\ns0.new 4px\n")
  ask(edit editor, "SET base s0 3px", "OK")
  expect_text(edit preview, "PATCH 2\ns0 3px\ns0.new 3px\n")
}

// The quota is checked at each step, and not just of the outcome.
fn replace_a_value(edit editor: Connection) {
  ask(edit editor, "SIZE extra 1px; REMOVE s1", "ERR full there can be 5000 values")
  ask(edit editor, "REMOVE s1; SIZE extra 1px", "OK")
  ask(edit editor, "REMOVE extra; SIZE s1 1px", "OK")  // The crowds set s1.
}

fn edit_alone() {
  (was_set, was_removed) = with_server("64M", () => {
    with_client(editor => add_sizes_and_themes(edit editor))
    (try_edit("SET base s0 2px"), try_edit("REMOVE-THEME t99"))
  })

  with_server("256M", () => with_clients(3, clients => {
    ask(edit clients[0], "WATCH base s0", "OK 1")
    expect_line(edit clients[0], if was_set { "s0 2px" } else { "s0 1px" })
    ask(
      edit clients[1],
      "THEME t99 t98",
      if was_removed { "OK" } else { "ERR exists t99 is taken" },
    )
    ask(edit clients[1], "SET base s0 3px", "OK")
    patch_repeated_words(edit clients[2], edit clients[1])
    replace_a_value(edit clients[1])
  }))
}

const editor_count = 16
const edit_count = 64

// Each edit sets a different value. Spaces make some so long that there may be no room to read
// them.
fn edit_in_a_crowd(memory: Setting, size: Str) -> List<Bool> {
  var rng = random.new(1)
  lengths = List.filled_by(edit_count, _ => 512 << rng.below(11))
  made = with_server(memory, () => {
    tasks.map_index(edit_count, max_tasks: editor_count, i => {
      try_edit("SET base s{i} {size}".pad_end(lengths[i]))
    })
  })

  with_server("256M", () => with_client(preview => {
    names = List.filled_by(edit_count, i => "s{i}")
    ask(edit preview, "WATCH base {names.join(" ")}", "OK {edit_count}")
    for i, name in names {
      has_size = read_line(edit preview) == "{name} {size}"
      if has_size != made[i] { panic("{name} isn't as its edit's reply said") }
    }
  }))

  made
}

fn main() {
  edit_alone()

  made = edit_in_a_crowd("56M", "4px")
    + edit_in_a_crowd("64M", "5px")
    + edit_in_a_crowd("96M", "6px")
    + edit_in_a_crowd("160M", "7px")
  if not made.has(true) or not made.has(false) { panic("some edits should fit, and some not") }
}
