// workbench --listen HOST:PORT [--data DIR]
//
// Keeps a site's named colors and sizes, and serves them over TCP. README.md has the protocol.
import cli
import net
import system
import tasks
import server/listener
import server/rules
import server/saved_state
import ./state { database }
import ./talk

data Options is cli.Cli {
  listen: net.Address,  // where editors and previews connect
  data: cli.File?,      // the folder that the work is saved in (data by default)
}

fn serve(address: net.Address) {
  has_listened = listener.serve(
    address.host,
    address.port,
    talk.options,
    port => Console.line("listening on {address.line_with_port(port)}"),
    connection => talk.handle_connection(edit connection),
    talk.send_goodbye,
  )
  if not has_listened { tasks.quit(1) }
}

fn main() {
  system.private_file_modes()  // so that this machine's other users can't read what it saves
  options = cli.read<Options>("workbench")
  folder: Path = options.data?.path() else "data"
  with saved_state.Store = database.open_in(folder) {
    database.change(rules.no_caller(), (state, _) => state.resolve_themes())
    database.upkeep().run(() => serve(options.listen))
  }
}
