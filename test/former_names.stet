// Gives every value as many former names as it may have, while a preview watches them by a pattern.
import server/listener { Connection }
import ./client { ask, expect_line }
import ./server { with_clients, with_server }

fn suffix(round: Int) -> Text {
  if round == 0 { "" } else { round.zero_pad(2) }
}

fn watch_the_most_names(edit editor: Connection, edit preview: Connection) {
  stem = "s".repeat(58)
  ask(edit preview, "WATCH base *", "OK 0")
  for round in 0..=16 {
    for batch in List.filled_by(5_000, i => "{stem}{i.zero_pad(4)}").chunks(1_000) {
      steps = batch.map(each => {
        if round == 0 { "SIZE {each} 1px" } else { "RENAME {each} {each}{suffix(round)}" }
      })

      ask(edit editor, steps.join(";"), "OK")
      expect_line(edit preview, "PATCH {batch.size}")
      for each in batch { expect_line(edit preview, "{each}{suffix(round)} 1px") }
    }
  }

  // A fresh preview has every name, even if each of its patterns covers them all.
  for words in ["*", List.filled_by(stem.size, i => "{stem[i..]}*").join(" ")] {
    ask(edit editor, "WATCH base {words}", "OK 85000")
    for i in 0..5_000 {
      for round in 0..=16 {
        expect_line(edit editor, "{stem}{i.zero_pad(4)}{suffix(round)} 1px")
      }
    }
  }
}

fn main() {
  with_server("256M", () => {
    with_clients(2, clients => watch_the_most_names(edit clients[0], edit clients[1]))
  })
}
