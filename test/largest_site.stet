// A site with every quota full, and the longest names and definitions.
import server/listener { Connection }
import ./client { apply, ask, expect_line }

pub const token_count = 5_000

pub fn name(index: Int) -> Text { "c{index}".pad_end(64, '_') }

// The longest expression. It comes to the same color as the token before.
pub fn formula(index: Int) -> Text {
  var text = name(index - 1)
  for back in 2..18 { text = "blend({text},{name(max(index - back, 0))},50%)" }
  text
}

const chain = List.filled_by(token_count - 2, i => i + 1)

pub fn build_site(edit editor: Connection) {
  add_colors(edit editor)
  add_pairs_and_themes(edit editor)
}

// The last token is the background, and the rest are one chain of text colors.
pub fn add_colors(edit editor: Connection) {
  ask(edit editor, "COLOR {name(0)} #000; COLOR paper #fff", "OK")
  apply(edit editor, chain.map(i => "COLOR {name(i)} {formula(i)}"))
  ask(edit editor, "SIZE extra 1px", "ERR full there can be 5000 values")
}

pub fn add_pairs_and_themes(edit editor: Connection) {
  apply(edit editor, List.filled_by(token_count - 1, i => "PAIR {name(i)} paper"))
  ask(edit editor, "PAIR paper {name(0)}", "OK")
  ask(edit editor, "PAIR paper {name(1)}", "ERR full there can be 5000 pairs")

  ask(edit editor, "THEME t1 base; THEME t2 t1; THEME t3 t2; THEME t4 t3; THEME t5 t4", "OK")
  for theme in 1..=4 {
    apply(edit editor, chain.map(i => "SET t{theme} {name(i)} {formula(i)}"))
  }

  apply(edit editor, List.filled_by(8, i => "SET t5 {name(i + 1)} {formula(i + 1)}"))
  ask(edit editor, "SET t5 paper #fff", "ERR full there can be 20000 overrides")

  apply(edit editor, List.filled_by(94, i => "THEME t{i + 6} t{i + 5}"))
  ask(edit editor, "THEME extra base", "ERR full there can be 100 themes")
}

pub fn expect_chain(edit preview: Connection, color: Str) {
  for i in 0..token_count - 1 { expect_line(edit preview, "{name(i)} {color}") }
}

pub fn watch_everything(edit preview: Connection, theme: Str, color: Str) {
  names = List.filled_by(token_count - 1, name).join(" ")
  ask(edit preview, "WATCH {theme} paper {names}", "OK {token_count}")
  expect_line(edit preview, "paper #ffffff")
  expect_chain(edit preview, color)
}
