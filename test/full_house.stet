// Fills a server that has the largest site, and the 1 GB that README.md asks for.
import server/listener { Connection }
import ./client { ask }
import ./largest_site { add_largest_site, name, recolor_chain }
import ./server { with_crowd, with_editor }

pub const preview_count = 510

pub fn save_largest_site() { with_editor("1G", editor => add_largest_site(edit editor)) }

// The site has to have been saved. The scenario gets an editor, and the rest of the connections.
pub fn with_full_house<E>(scenario: fn(edit Connection, edit [Connection]) fails E) {
  with_crowd("1G", 1 + preview_count, clients => {
    ask(edit clients[0], "SET base {name(0)} #000", "OK")  // An earlier house may have changed it.
    scenario(edit clients[0], edit clients[1..])
  })
}

// Makes this many edits, each once the readers have the last one's patch.
pub fn expect_patches(edit editor: Connection, edit readers: [Connection], edit_count: Size) {
  for number in 1..=edit_count {
    recolor_chain(edit editor, edit readers, "#{number.zero_pad(6)}")
  }
}
