// Pipes in requests, and closes the sending side: first one of each kind, and then listings and
// edits from a crowd, to a server that has too little memory for all the listings at once.
import io
import tasks
import server/listener { Connection }
import ./client { apply, ask, expect_bytes, expect_closed, expect_line, expect_text, listing }
import ./server { with_clients, with_editor, with_server }

fn pipe_each_kind(edit editor: Connection, edit client: Connection) {
  ask(edit editor, "COLOR text #111; THEME dark base", "OK")
  client.send("THEME print dark\nWATCH print text\nCLASHES print\nREMOVE-THEME print\nORDER dark\n")
  Net.shutdown(client.socket)
  expect_bytes(edit client, "OK\nOK 1\ntext #111111\nOK 0\nOK\nGONE print\nOK 2\ndark\nbase\n")
  expect_closed(edit client)
}

const memories: List<Setting> = ["256M", "64M"]
const names = List.filled_by(4_999, i => "s{i}")

fn show_and_set(edit clients: [Connection]) {
  for edit client in clients {
    client.send("SHOW base\nSET base s2 2px\n")
    Net.shutdown(client.socket)
  }

  shown = listing("OK", names.sorted().map(name => "{name} 2px base 2px"))
  tasks.each(edit clients, (_, client) => {
    expect_text(edit client, shown)
    expect_line(edit client, "OK")
  })
}

fn main() {
  with_server(() => {
    with_clients(2, clients => pipe_each_kind(edit clients[0], edit clients[1]))
  })

  io.remove_tree("data")
  with_editor(editor => apply(edit editor, names.map(name => "SIZE {name} 2px")))
  for memory in memories {
    with_server(memory, () => with_clients(30, clients => show_and_set(edit clients)))
  }
}
