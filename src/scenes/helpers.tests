// The tests in this folder are scenes, which run the real main on a simulated network, disk and
// clock. Each starts with an empty data folder.
import server/scenarios { power_loss, send_sigterm, start, write_bytes }
import ../main

pub fn with_server(scenario: fn()) {
  scenarios.run(main.main, settings: ["--listen", "127.0.0.1:8090"], scenario)
}

// Sends a line on the named connection, which stays open, and returns all that then arrives.
pub fn send(connection: Str, line: Str) -> Text {
  write_bytes(connection, "{line}\n", 10s).bytes().utf8_lossy().trim_end()
}

pub fn receive(connection: Str) -> Text {
  write_bytes(connection, "", 1s).bytes().utf8_lossy().trim_end()
}

pub const unsaved = "ERR unsaved the edit wasn't saved"

pub type Stop = sigterm | kill | power_loss

pub fn restart(stop: Stop) {
  match stop {
    :sigterm => send_sigterm()
    :kill => scenarios.kill()
    :power_loss => power_loss()
  }

  start([])
}
