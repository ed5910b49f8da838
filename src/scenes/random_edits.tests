// Compares the real server with the model, through random edits and restarts.
import sim
import server/scenarios
import ../model { listing, Model }
import ./helpers { receive, restart, send, Stop, with_server }

with scenarios

// A preview's connection, and the model as it was when that was last up to date.
type Watcher { connection: Text, theme: Text, words: List<Text>, seen: Model }

fn watch_some_theme(connection: Str, expected: Model) -> Watcher {
  theme = sim.one_of(expected.themes())
  words = sim.one_of([model.names, model.random_words(), model.random_words()])
  expect send(connection, "WATCH {theme} {words.join(" ")}") == listing(expected.view(theme, words))
  Watcher { connection, theme, words, seen: expected }
}

// Checks that it was sent just what the last edit changed. Returns false once its theme is gone.
fn Watcher.check_news(edit self, expected: Model) -> Bool {
  news = receive(@connection)
  if not expected.themes().has(@theme) {
    expect news == "GONE {@theme}"
    return false
  }

  changed = expected.patch(@seen, @theme, @words)
  expect news == if changed.is_empty() { "" } else { listing(changed, "PATCH") }
  @seen = expected
  true
}

test "replies and patches are the model's, and a restart changes nothing" (_seed: u64) {
  with_server(() => {
    var expected = Model()
    for run in 0..3 {
      editor = "editor {run}"
      var watcher = watch_some_theme("preview {run}", expected)
      for _ in 0..15 {
        expected.try_edit(line => send(editor, line))
        if not watcher.check_news(expected) {
          watcher = watch_some_theme("preview {run}", expected)
        }
      }

      restart(sim.one_of(Stop.all))
      expected.check_listings(line => send("reader {run}", line))
    }
  })
}
