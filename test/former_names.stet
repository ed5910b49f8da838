// Gives every value as many former names as it may have, while a preview watches them by a pattern.
import net
import settings
import server/listener
import ./client { ask, expect_line, memory, with_server }

fn suffix(round: Int) -> Text {
  if round == 0 { "" } else { round.zero_pad(2) }
}

fn watch_the_most_names(port: net.Port) {
  sockets = [net.connect("127.0.0.1", port), net.connect("127.0.0.1", port)]
  var editor = listener.wrap_outgoing(sockets[0].id(), 60s)
  var preview = listener.wrap_outgoing(sockets[1].id(), 60s)
  stem = "s".repeat(58)
  ask(edit preview, "WATCH base *", "OK 0")
  for round in 0..=16 {
    for batch in List.filled_by(5_000, i => "{stem}{i.zero_pad(4)}").chunks(1_000) {
      steps = batch.map(each => {
        if round == 0 { "SIZE {each} 1px" } else { "RENAME {each} {each}{suffix(round)}" }
      })

      ask(edit editor, steps.join(";"), "OK")
      expect_line(edit preview, "PATCH {batch.size}")
      for each in batch { expect_line(edit preview, "{each}{suffix(round)} 1px") }
    }
  }

  // A fresh preview has every name, even if each of its patterns covers them all.
  for words in ["*", List.filled_by(stem.size, i => "{stem[i..]}*").join(" ")] {
    ask(edit editor, "WATCH base {words}", "OK 85000")
    for i in 0..5_000 {
      for round in 0..=16 {
        expect_line(edit editor, "{stem}{i.zero_pad(4)}{suffix(round)} 1px")
      }
    }
  }
}

fn main() {
  port = settings.port("PORT") else panic("PORT isn't set")
  little_memory = memory("256M")
  with_server(port, [little_memory], () => watch_the_most_names(port))
}
