// Has some or all of a full house of the largest previews stop reading their patches.
import settings
import server/listener { Connection }
import ./client { expect_text, listing }
import ./full_house {
  chain, chain_lines, expect_patches, preview_count, save_site, theme_of, with_full_house,
}

fn stall_on_patches(edit editor: Connection, edit previews: [Connection], stalled_count: Size) {
  reply = listing("OK", chain_lines("#000000") + ["paper #ffffff"])
  for i, edit preview in previews {
    preview.send("WATCH {theme_of(i)} {chain.join(" ")} paper\n")
    expect_text(edit preview, reply)
  }

  expect_patches(edit editor, edit previews[stalled_count..], 12)
}

fn main() {
  port = settings.port("PORT") else panic("PORT isn't set")
  save_site(port)
  for count in [200, preview_count] {
    with_full_house(port, (editor, previews) => stall_on_patches(edit editor, edit previews, count))
  }
}
