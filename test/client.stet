// Lets a script start the built server and talk to it.
import exec
import net
import server/listener { Connection }

pub fn with_server<E>(port: net.Port, variables: List<exec.EnvVar>, scenario: fn() fails E) {
  program = Env.get("PROGRAM") else panic("PROGRAM isn't set")
  command = exec.any_program(program, ["--listen", "127.0.0.1:{port}"])
  start = exec.Start { output: :pipe, error: :inherit, settings: variables }
  :started(server) = exec.start(command, start) else panic("the server didn't start")
  if Exec.stream(server, :output)?.next() is none { panic("the server didn't start") }

  scenario()
  if exec.stop(server, :term, 20s) is not :exited(0) { panic("the server didn't stop cleanly") }
}

pub fn read_line(edit client: Connection) -> Text { client.read_line(1 << 20).utf8_lossy() }

pub fn expect_line(edit client: Connection, expected: Str) {
  line = read_line(edit client)
  if line != expected { panic("expected {expected}, but got {line}") }
}

pub fn ask(edit client: Connection, request: Str, expected: Str) {
  client.send("{request}\n")
  expect_line(edit client, expected)
}
