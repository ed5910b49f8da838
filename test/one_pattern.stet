// Times patches to previews of many plain names, with and without a pattern among them.
import server/listener { Connection }
import ./client { apply, ask, expect_text, listing }
import ./server { with_clients, with_server }

const names = List.filled_by(4_990, i => "s{i}")

data Edit { line: Text, size: Text, q: Text }

// The second undoes the first.
const edits: List<Edit> = [
  Edit { line: "SET base s0 2px; SIZE q 1px", size: "2px", q: "1px" },
  Edit { line: "SET base s0 3px; REMOVE q", size: "3px", q: "unset" },
]

fn lines_with(size: Str) -> List<Text> { names.map(name => "{name} {size}") }

// Returns how long each edit took to reach all the previews. The first client is the editor.
fn time_edits(edit clients: [Connection], last_word: Str) -> List<Duration> {
  reply = listing("OK", lines_with("3px") + if last_word == "q" { ["q unset"] } else { [] })
  for edit preview in clients[1..] {
    preview.send("WATCH base {names.join(" ")} {last_word}\n")
    expect_text(edit preview, reply)
  }

  edits.map(each => {
    patch = listing("PATCH", lines_with(each.size) + ["q {each.q}"])
    start = Clock.monotonic()
    ask(edit clients[0], each.line, "OK")
    for edit preview in clients[1..] { expect_text(edit preview, patch) }
    Clock.monotonic() - start
  })
}

fn compare(edit clients: [Connection]) {
  apply(edit clients[0], ["SIZE s0 3px"] + names[1..].map(name => "SIZE {name} s0"))

  // The best of three rounds counts, since other scripts are running too.
  rounds = List.filled_by(3, _ => (time_edits(edit clients, "q"), time_edits(edit clients, "q*")))
  for i, each in edits {
    plain = rounds.map(round => round.0[i]).sorted()[0]
    mixed = rounds.map(round => round.1[i]).sorted()[0]
    if mixed > plain * 3 {
      panic("{each.line} took {mixed} with a pattern, and {plain} without")
    }
  }
}

fn main() {
  with_server(() => with_clients(201, clients => compare(edit clients)))
}
