// Lets listings take all the memory that they can while the server is empty, and then fills it with
// previews. The edits and patches still have to fit in the 1 GB that README.md asks for.
import io
import tasks
import server/listener { Connection }
import ./client { apply, ask, expect_text, read_message }
import ./full_house { expect_patches, preview_count, save_largest_site, with_full_house }
import ./largest_site { add_colors, add_pairs_and_themes, chain, definition, name, watch_chain }
import ./server { with_clients, with_crowd }

// Reads just enough to keep hold of each listing. The server is free to drop these clients.
fn dawdle(edit clients: [Connection]) {
  tasks.each(edit clients, (_, client) => {
    while tasks.sleep(400ms) is :woke {
      _ = client.read_exact(64 << 10) catch _ {}
    }
  })
}

fn add_former_names(edit editor: Connection) {
  for round in 1..=16 {
    steps = List.filled_by(chain.size, i => "RENAME {name(i)} {name(round * 10_000 + i)}")
    apply(edit editor, steps, steps_per_edit: 1_000)
  }
}

// They ask for twice what listings may hold at once, so some have to wait for room.
fn read_all_at_once(edit clients: [Connection]) {
  clients[0].send("FORMER\n")
  reply = read_message(edit clients[0])
  tasks.each(edit clients, (_, client) => {
    client.send("FORMER\n")
    expect_text(edit client, reply)
  })
}

// The listings begin while the site is small, when there's the most memory to spare.
fn grow_the_site(edit editor: Connection, edit previews: [Connection]) {
  add_colors(edit editor)
  add_former_names(edit editor)
  with_clients(preview_count - previews.size, :fixed, listers => {
    read_all_at_once(edit listers)
    for edit client in listers { client.send("FORMER\n") }

    tasks.cancel_when_with(
      edit listers,
      () => {
        add_pairs_and_themes(edit editor)
        watch_chain(edit previews)
        expect_patches(edit editor, edit previews[..20], 3)

        // An edit needs the most room when its steps are long, and spread over the site.
        steps = List.filled_by(350, i => "SET t1 {definition(14 * i + 1)}")
        for _ in 0..3 { ask(edit editor, steps.join(";"), "OK") }
      },
      lent => dawdle(edit lent),
    )
  })
}

fn main() {
  save_largest_site()
  with_full_house((editor, clients) => {
    for edit client in clients[..30] { client.send("SHOW t99\n") }
    watch_chain(edit clients[30..])
    expect_patches(edit editor, edit clients[230..], 3)
  })

  io.remove_tree("data")
  with_crowd("1G", 466, clients => grow_the_site(edit clients[0], edit clients[1..]))
}
