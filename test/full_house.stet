// Fills a server that has the largest site, and the 1 GB that README.md asks for.
import server/listener { Connection }
import ./client { ask, expect_text, listing }
import ./largest_site { build_site, name, token_count }
import ./server { with_client, with_crowd, with_server }

pub const preview_count = 510
pub const chain = List.filled_by(token_count - 1, name)

pub fn chain_lines(color: Str) -> List<Text> { chain.map(each => "{each} {color}") }

pub fn theme_of(index: Int) -> Text {
  if index % 100 == 0 { "base" } else { "t{index % 100}" }
}

pub fn with_full_house<E>(scenario: fn(edit Connection, edit [Connection]) fails E) {
  with_crowd("1G", 1 + preview_count, clients => {
    ask(edit clients[0], "SET base {name(0)} #000", "OK")  // An earlier house may have changed it.
    scenario(edit clients[0], edit clients[1..])
  })
}

pub fn watch_plain_names(edit previews: [Connection]) {
  reply = listing("OK", chain_lines("#000000") + ["paper #ffffff"])
  for i, edit preview in previews {
    preview.send("WATCH {theme_of(i)} {chain.join(" ")} paper\n")
    expect_text(edit preview, reply)
  }
}

pub fn expect_patches(edit editor: Connection, edit readers: [Connection], edit_count: Size) {
  for number in 1..=edit_count {
    color = "#{number.zero_pad(6)}"
    ask(edit editor, "SET base {name(0)} {color}", "OK")
    patch = listing("PATCH", chain_lines(color))
    for edit reader in readers { expect_text(edit reader, patch) }
  }
}

pub fn save_site() {
  with_server("1G", () => with_client(editor => build_site(edit editor)))
}
