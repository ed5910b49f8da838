// A site with every quota full, and the longest names and definitions.
import server/listener { Connection }
import ./client { apply, ask, expect_text, listing }

pub const token_count = 5_000

pub fn name(index: Int) -> Text { "c{index}".pad_end(64, '_') }

// The text colors, which all follow from the first. The only other token is their background,
// paper.
pub const chain = List.filled_by(token_count - 1, name)

// A name in the chain and then the longest expression, which comes to the color of the one before.
pub fn definition(index: Int) -> Text {
  var expression = name(index - 1)
  for back in 2..18 {
    expression = "blend({expression},{name(max(index - back, 0))},50%)"
  }

  "{name(index)} {expression}"
}

fn definitions() -> List<Text> { List.filled_by(chain.size - 1, i => definition(i + 1)) }

// The chain is #000000, and paper is #ffffff. The themes are t1 to t99, each a child of the last.
pub fn add_largest_site(edit editor: Connection) {
  add_colors(edit editor)
  add_pairs_and_themes(edit editor)
}

pub fn add_colors(edit editor: Connection) {
  ask(edit editor, "COLOR {name(0)} #000; COLOR paper #fff", "OK")
  apply(edit editor, definitions().map(each => "COLOR {each}"))
  ask(edit editor, "SIZE extra 1px", "ERR full there can be 5000 values")
}

pub fn add_pairs_and_themes(edit editor: Connection) {
  apply(edit editor, chain.map(text => "PAIR {text} paper"))
  ask(edit editor, "PAIR paper {name(0)}", "OK")
  ask(edit editor, "PAIR paper {name(1)}", "ERR full there can be 5000 pairs")

  ask(edit editor, "THEME t1 base; THEME t2 t1; THEME t3 t2; THEME t4 t3; THEME t5 t4", "OK")
  overrides = definitions()
  for theme in 1..=4 {
    apply(edit editor, overrides.map(each => "SET t{theme} {each}"))
  }

  apply(edit editor, overrides[..8].map(each => "SET t5 {each}"))
  ask(edit editor, "SET t5 paper #fff", "ERR full there can be 20000 overrides")

  apply(edit editor, List.filled_by(94, i => "THEME t{i + 6} t{i + 5}"))
  ask(edit editor, "THEME extra base", "ERR full there can be 100 themes")
}

// ## Previews of it

pub fn chain_lines(color: Str) -> List<Text> { chain.map(each => "{each} {color}") }

// Spreads previews over all of the themes.
pub fn theme_of(index: Int) -> Text {
  if index % 100 == 0 { "base" } else { "t{index % 100}" }
}

// Each preview watches all 5,000 names, written out, and has to find the chain in this color.
pub fn watch_chain(edit previews: [Connection], color: Str = "#000000") {
  reply = listing("OK", chain_lines(color) + ["paper #ffffff"])
  for i, edit preview in previews {
    preview.send("WATCH {theme_of(i)} {chain.join(" ")} paper\n")
    expect_text(edit preview, reply)
  }
}

// Changes the whole chain with one step, and has each of these previews read its patch.
pub fn recolor_chain(edit editor: Connection, edit readers: [Connection], color: Str) {
  ask(edit editor, "SET base {name(0)} {color}", "OK")
  patch = listing("PATCH", chain_lines(color))
  for edit reader in readers { expect_text(edit reader, patch) }
}
