// Pipes listings and edits into a server that has too little memory for all the listings at once.
import net
import settings
import tasks
import server/listener { Connection }
import ./client { apply, expect_line, expect_text, listing, memory, with_clients, with_server }

const names = List.filled_by(4_999, i => "s{i}")

fn build_site(edit editor: Connection) { apply(edit editor, names.map(name => "SIZE {name} 2px")) }

fn show_and_set(edit clients: [Connection]) {
  for edit client in clients {
    client.send("SHOW base\nSET base s2 2px\n")
    Net.shutdown(client.socket)
  }

  shown = listing("OK", names.sorted().map(name => "{name} 2px base 2px"))
  tasks.each(edit clients, (_, client) => {
    expect_text(edit client, shown)
    expect_line(edit client, "OK")
  })
}

fn main() {
  port = settings.port("PORT") else panic("PORT isn't set")
  with_server(port, [], () => with_clients(port, 1, clients => build_site(edit clients[0])))
  for limit in [memory("256M"), memory("64M")] {
    with_server(port, [limit], () => with_clients(port, 30, clients => show_and_set(edit clients)))
  }
}
