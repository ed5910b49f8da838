// Lets a script start the built server, and connect to it. A script begins in an empty folder, with
// the server's path in PROGRAM and a free port in PORT. All of its servers share one data folder.
import exec
import net
import settings
import sockets { Sockets }
import server/listener { Connection }

fn free_port() -> net.Port { settings.port("PORT") else panic("PORT isn't set") }

// Without `memory`, the server may use all of the machine's.
pub fn with_server<R, E>(memory: Setting? = none, scenario: fn() -> R fails E) -> R {
  program = Env.get("PROGRAM") else panic("PROGRAM isn't set")
  command = exec.any_program(program, ["--listen", "127.0.0.1:{free_port()}"])
  var start = exec.Start { output: :pipe, error: :inherit }
  if memory is some(value) {
    start.settings.push(exec.EnvVar { name: "STET_MEMORY", value })
  }

  :started(server) = exec.start(command, start) else panic("the server didn't start")
  if Exec.stream(server, :output)?.next() is none { panic("the server didn't start") }

  outcome = scenario()
  if exec.stop(server, :term, 20s) is not :exited(0) { panic("the server didn't stop cleanly") }
  outcome
}

// The system may grow an ordinary buffer to hold all that a client is sent. With a fixed one, a
// client that stops reading soon holds the server's writes up.
pub type Buffers = ordinary | fixed

pub fn with_clients<R, E>(
  count: Size,
  buffers: Buffers = :ordinary,
  scenario: fn(edit List<Connection>) -> R fails E,
) -> R {
  sockets = List.filled_by(count, _ => net.connect("127.0.0.1", free_port()))
  var clients = sockets.map(socket => listener.wrap_outgoing(socket.id(), 60s))
  if buffers is :fixed {
    for client in clients { fix_buffer_size(client) }
  }

  scenario(edit clients)
}

fn fix_buffer_size(client: Connection) {
  if Sockets.set_option(client.socket, :receive_buffer, :number(64 << 10)) is not :done {
    panic("a buffer's size can't be set")
  }
}

pub fn with_client<R, E>(scenario: fn(edit Connection) -> R fails E) -> R {
  with_clients(1, clients => scenario(edit clients[0]))
}

// Starts a server for one client, as to build a site that later servers open.
pub fn with_editor<E>(memory: Setting? = none, scenario: fn(edit Connection) fails E) {
  with_server(memory, () => with_client(editor => scenario(edit editor)))
}

// Starts a server for clients that may stop reading.
pub fn with_crowd<E>(memory: Setting, count: Size, scenario: fn(edit List<Connection>) fails E) {
  with_server(memory, () => with_clients(count, :fixed, clients => scenario(edit clients)))
}
