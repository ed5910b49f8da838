// The tests in this folder are scenes, which run the real main on a simulated network, disk and
// clock. Each starts with an empty data folder.
import server/scenarios { power_loss, send_sigterm, start, write_bytes }
import ../main

pub fn with_server(scenario: fn()) {
  scenarios.run(main.main, settings: ["--listen", "127.0.0.1:8090"], scenario)
}

// Sends a line on the named connection, which stays open, and returns all that then arrives.
pub fn send(connection: Str, line: Str) -> Text {
  write_bytes(connection, "{line}\n", 10s).bytes().utf8_lossy().trim_end()
}

pub fn receive(connection: Str) -> Text {
  write_bytes(connection, "", 1s).bytes().utf8_lossy().trim_end()
}

pub const unsaved = "ERR unsaved the edit wasn't saved"

pub type Stop = sigterm | kill | power_loss

pub fn restart(stop: Stop) {
  match stop {
    :sigterm => send_sigterm()
    :kill => scenarios.kill()
    :power_loss => power_loss()
  }

  start([])
}

// Has ann send each line as an edit of its own, which has to be accepted.
pub fn apply(lines: [Str]) {
  for line in lines { expect send("ann", line) == "OK" }
}

// Starts with three colors and a size, and the themes sports and dark.
pub fn with_site(scenario: fn()) {
  with_server(() => {
    apply([
      "COLOR ink #000; COLOR paper #fff; COLOR muted blend(ink, paper, 40%); PAIR ink paper",
      "SIZE gap 8px; THEME sports base; THEME dark base; SET dark ink #fff; SET dark paper #000",
    ])

    scenario()
  })
}

// Adds sizes to that site that follow `gap`, and returns a request to watch them. Each patch of
// them takes 35 KB, so a connection that isn't read is full after two.
pub fn add_long_names() -> Text {
  names = List.filled_by(500, i => "s{i}".pad_end(64, '_'))
  expect send("ann", names.map(name => "SIZE {name} gap").join(";")) == "OK"
  "WATCH dark {names.join(" ")}"
}

// Applies a reply to WATCH and the patches after it, as a client would, and checks that each patch
// changes every value that it names.
pub fn patched(received: Str) -> Map<Text, Text> {
  var shown = Map<Text, Text>()
  for line in received.lines() {
    [name, value] = line.words().list() else continue
    if name is "OK" | "PATCH" { continue }
    expect shown.put(name, value) != value
  }

  shown
}
