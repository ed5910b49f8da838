// What a restart, a crash or a failing disk does to edits.
import runtime
import server/scenarios { power_loss, send_sigterm, set_disk_fault, start, write_bytes }
import ./helpers { restart, send, Stop, unsaved, with_server }

with scenarios

const busy = "ERR busy the server has no room for this connection"
const unsure = "ERR unsure the edit may or may not have been saved"

test "confirmed edits survive a power failure" {
  with_server(() => {
    expect send("before", "COLOR ink #111") == "OK"
    expect send("before", "SIZE gap 8px") == "OK"
    expect send("before", "THEME dark base") == "OK"
    expect send("before", "SET dark ink #eee") == "OK"

    power_loss()
    start([])
    expect send("after", "SHOW dark") == "OK 2\ngap 8px base 8px\nink #eeeeee dark #eeeeee"
  })
}

test "pairs, former names and the order of themes survive a restart, and still apply" {
  with_server(() => {
    for line in [
      "COLOR ink #000; COLOR paper #fff; PAIR ink paper 7; PAIR paper ink; SIZE gap 8px",
      "THEME old base; THEME sports base; THEME dark base; THEME live sports; REMOVE-THEME old",
      "RENAME ink text; RENAME ink body; RENAME paper page; FORGET paper; UNPAIR page ink",
    ] {
      expect send("before", line) == "OK"
    }

    restart(each(Stop.all))
    expect send("after", "PAIRS") == "OK 1\nbody page 7.00"
    expect send("after", "FORMER") == "OK 2\nink body\ntext body"
    expect send("after", "THEMES") == "OK 4\nbase\nsports base\ndark base\nlive sports"
    expect send("after", "SET dark ink #666; SET sports text #666")
      == "ERR contrast sports: body #666666 on page #ffffff is 5.74, and needs 7.00"

    // A new value doesn't take an old one's place, and a removed one frees all of its names.
    expect send("after", "SIZE text 1px") == "ERR exists text is taken"
    expect send("after", "SIZE paper 2px; UNPAIR ink page; REMOVE body; SIZE text 1px") == "OK"
    expect send("after", "WATCH live ink text page paper gap")
      == "OK 5\nink unset\ntext 1px\npage #ffffff\npaper 2px\ngap 8px"
  })
}

test "the themes can be read after a restart on a full disk" {
  with_server(() => {
    expect send("before", "SIZE gap 8px; THEME dark base") == "OK"

    send_sigterm()
    set_disk_fault(:full)
    start([])
    expect send("after", "WATCH dark gap") == "OK 1\ngap 8px"
  })
}

test "an edit that's refused partway changes nothing" {
  with_server(() => {
    expect send("ann", "COLOR ink #000; THEME dark base") == "OK"
    expect send("ann", "SET base ink #111; THEME sports base; SET dark ink ink")
      == "ERR cycle dark: ink -> ink"
    expect send("ann", "SHOW base") == "OK 1\nink #000000 base #000000"
    expect send("ann", "THEMES") == "OK 2\nbase\ndark base"
  })
}

// This runs many times, with a crash, a power loss or a bad disk at each write and sync in turn.
test "whatever fails, an edit is kept whole or not at all, and as its reply said" {
  with_server(() => {
    expect send("ann", "COLOR ink #000; COLOR paper #fff; PAIR ink paper") == "OK"
    reply = simulate(() => send("ann", "SET base ink #fff; SET base paper #000"))

    saved = "OK 2\nink #ffffff base #ffffff\npaper #000000 base #000000"
    dropped = "OK 2\nink #000000 base #000000\npaper #ffffff base #ffffff"
    expect ["OK", unsaved, unsure, ""].has(reply)
    first = send("bo", "SHOW base")
    expect (first == saved and reply != unsaved) or (first == dropped and reply != "OK")

    // An edit that got no reply may still be on its way to the disk, until a later one is
    // confirmed.
    expect send("bo", "THEME dark base") == "OK"
    settled = send("bo", "SHOW base")
    expect settled == first or (reply == "" and settled == saved)

    restart(:power_loss)
    expect send("cy", "SHOW dark") == settled
  })
}

test "an edit whose connection drops while it's being saved shows once a later one is confirmed" {
  with_server(() => {
    expect send("ann", "SIZE gap 8px") == "OK"
    set_disk_fault(:slow(2s))
    expect write_bytes("ann", "SET base gap 9px\n", 100ms).bytes() == ""
    scenarios.close("ann")
    expect send("bo", "SHOW base") == "OK 1\ngap 8px base 8px"

    expect send("bo", "THEME dark base") == "OK"
    expect send("bo", "SHOW base") == "OK 1\ngap 9px base 9px"
  })
}

test "an edit that was written but couldn't be synced is answered `unsure`" {
  with_server(() => {
    set_disk_fault(:error)
    expect send("ann", "COLOR ink #111") == unsure
  })
}

test "an edit that was answered `unsaved` doesn't turn up after a restart" {
  with_server(() => {
    expect send("ann", "SIZE gap 8px") == "OK"
    set_disk_fault(:full)
    expect send("ann", "SET base gap 9px") == unsaved

    set_disk_fault(:ok)
    restart(each(Stop.all))
    expect send("bo", "SHOW base") == "OK 1\ngap 8px base 8px"
  })
}

test "an edit that can't be saved isn't seen" {
  with_server(() => {
    set_disk_fault(:full)
    expect send("ann", "COLOR ink #111") == unsaved
    expect send("bo", "SHOW base") == "OK 0"

    set_disk_fault(:ok)
    expect send("ann", "COLOR ink #111") == "OK"
  })
}

test "an edit that the store has no memory for is `busy`, and those behind it aren't made" {
  with_server(() => {
    expect send("ann", "SIZE gap 8px") == "OK"
    runtime.simulate_memory_shortage(true)
    reply = write_bytes("ann", "COLOR ink #111\nREMOVE gap\n", 10s)
    expect reply.bytes() == "{busy}\n"
    expect reply.is_closed()

    runtime.simulate_memory_shortage(false)
    expect send("bo", "THEME dark base") == "OK"
    restart(each(Stop.all))
    expect send("cy", "SHOW dark") == "OK 1\ngap 8px base 8px"
  })
}
