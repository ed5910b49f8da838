// Has some or all of a full house of the largest previews stop reading their patches.
import server/listener { Connection }
import ./full_house { expect_patches, preview_count, save_largest_site, with_full_house }
import ./largest_site { watch_chain }

fn stall_on_patches(edit editor: Connection, edit previews: [Connection], stalled_count: Size) {
  watch_chain(edit previews)
  expect_patches(edit editor, edit previews[stalled_count..], 12)
}

fn main() {
  save_largest_site()
  for count in [200, preview_count] {
    with_full_house((editor, previews) => stall_on_patches(edit editor, edit previews, count))
  }
}
