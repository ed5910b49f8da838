// These tests run the real main on a simulated network, disk and clock.
import tasks
import server/scenarios { checkpoint, power_loss, send_sigterm, set_disk_fault, start, write_bytes }

with scenarios

fn with_server(scenario: fn()) {
  scenarios.run(main, settings: ["--listen", "127.0.0.1:8090"], scenario)
}

// Sends a line on the named connection, which stays open, and returns all that then arrives.
fn send(connection: Str, line: Str) -> Text {
  write_bytes(connection, "{line}\n", 10s).bytes().utf8_lossy().trim_end()
}

test "confirmed edits survive a power failure" {
  with_server(() => {
    expect send("before", "COLOR ink #111") == "OK"
    expect send("before", "SIZE gap 8px") == "OK"
    expect send("before", "THEME dark base") == "OK"
    expect send("before", "SET dark ink #eee") == "OK"

    power_loss()
    start([])
    expect send("after", "SHOW dark") == "OK 2\ngap 8px base 8px\nink #eeeeee dark #eeeeee"
  })
}

test "a refusal keeps the connection, but a line that isn't a command closes it" {
  with_server(() => {
    expect send("ann", "COLOR ink 8px\r\n\nSHOW base")
      == "ERR kind base: ink has to be a color\nOK 0"

    reply = write_bytes("ann", "HELLO\nCOLOR ink #111\n", 1s)
    expect reply.bytes() == "ERR unknown that isn't a command\n"
    expect reply.is_closed()
    expect send("bo", "SHOW base") == "OK 0"
  })
}

test "an edit that's refused partway changes nothing" {
  with_server(() => {
    expect send("ann", "COLOR ink #000; THEME dark base") == "OK"
    expect send("ann", "SET base ink #111; THEME sports base; SET dark ink ink")
      == "ERR cycle dark: ink -> ink"
    expect send("ann", "SHOW base") == "OK 1\nink #000000 base #000000"
    expect send("ann", "THEMES") == "OK 2\nbase\ndark base"
  })
}

// This runs many times, with a crash, a power loss or a bad disk at each write and sync in turn.
test "whatever fails, an edit is kept whole or not at all, and a confirmed one is kept" {
  with_server(() => {
    expect send("ann", "COLOR ink #000; COLOR paper #fff; PAIR ink paper") == "OK"
    reply = simulate(() => send("ann", "SET base ink #fff; SET base paper #000"))

    listing = send("bo", "SHOW base")
    was_saved = listing == "OK 2\nink #ffffff base #ffffff\npaper #000000 base #000000"
    was_dropped = listing == "OK 2\nink #000000 base #000000\npaper #ffffff base #ffffff"
    expect was_saved or (was_dropped and reply != "OK")
  })
}

test "an edit that can't be saved isn't seen" {
  with_server(() => {
    set_disk_fault(:full)
    expect send("ann", "COLOR ink #111") == "ERR unsaved the edit wasn't saved"
    expect send("bo", "SHOW base") == "OK 0"

    set_disk_fault(:ok)
    expect send("ann", "COLOR ink #111") == "OK"
  })
}

test "when two editors add the same name at once, only one succeeds" {
  with_server(() => {
    replies = simulate(only: [], () => tasks.map(["ann", "bo"], who => send(who, "SIZE gap 8px")))
    expect replies.sorted() == ["ERR exists gap is taken", "OK"]
  })
}

test "when two edits are each readable but clash together, only one is accepted" {
  with_server(() => {
    for line in ["COLOR ink #000", "COLOR paper #fff", "PAIR ink paper"] {
      expect send("ann", line) == "OK"
    }

    edits = [("ann", "SET base ink #666"), ("bo", "SET base paper #999")]
    replies = simulate(only: [], () => tasks.map(edits, ((who, line)) => send(who, line)))
    expect replies.sorted()
      == ["ERR contrast base: ink #666666 on paper #999999 is 2.01, and needs 4.50", "OK"]
  })
}

test "a shutdown doesn't wait for an idle client" {
  with_server(() => {
    expect send("ann", "SHOW base") == "OK 0"
    since = checkpoint()
    send_sigterm()
    expect since.exit_codes() == [0]
    expect checkpoint().at - since.at < 1000
  })
}
