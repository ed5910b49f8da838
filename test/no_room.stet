// Edits a site that the server has too little memory for.
import net
import settings
import server/listener { Connection }
import ./client { ask, expect_line, memory, read_line, with_clients, with_server }

const busy = "ERR busy the server has no room for this connection"

fn expect_closed(edit client: Connection) {
  line = read_line(edit client) catch :closed { return }
  panic("the connection stayed open, and sent {line}")
}

// Sends an edit on a new connection, and returns whether it was made.
fn try_edit(port: net.Port, line: Str) -> Bool {
  with_clients(port, 1, clients => {
    clients[0].send("{line}\n")
    reply = read_line(edit clients[0])
    if reply == "OK" { return true }
    if reply != busy { panic("an edit was answered {reply}") }
    expect_closed(edit clients[0])
    false
  })
}

fn build_site(edit editor: Connection) {
  for steps in List.filled_by(5_000, i => "SIZE s{i} 1px").chunks(1_000) {
    ask(edit editor, steps.join(";"), "OK")
  }

  chain = List.filled_by(98, i => "THEME t{i + 2} t{i + 1}")
  ask(edit editor, "THEME t1 base;{chain.join(";")}", "OK")
}

fn edit_alone(port: net.Port) {
  (was_set, was_removed) = with_server(port, [memory("64M")], () => {
    with_clients(port, 1, clients => build_site(edit clients[0]))
    (try_edit(port, "SET base s0 2px"), try_edit(port, "REMOVE-THEME t99"))
  })

  with_server(port, [memory("256M")], () => with_clients(port, 2, clients => {
    ask(edit clients[0], "WATCH base s0", "OK 1")
    expect_line(edit clients[0], if was_set { "s0 2px" } else { "s0 1px" })
    ask(
      edit clients[1],
      "THEME t99 t98",
      if was_removed { "OK" } else { "ERR exists t99 is taken" },
    )
    ask(edit clients[1], "SET base s0 3px", "OK")
  }))
}

fn main() {
  port = settings.port("PORT") else panic("PORT isn't set")
  edit_alone(port)
}
