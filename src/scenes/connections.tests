// How lines are read, and when a connection is closed.
import server/scenarios { checkpoint, send_sigterm, set_disk_fault, wait, write_bytes }
import ./helpers { add_long_names, apply, send, with_server, with_site }

with scenarios

test "an edit whose line is cut off by a dropped connection isn't made" {
  with_server(() => {
    expect write_bytes("ann", "COLOR ink #123", 1s).bytes() == ""
    scenarios.close("ann")
    expect send("bo", "SHOW base") == "OK 0"
  })
}

test "a refusal keeps the connection, but a line that isn't a command closes it" {
  with_server(() => {
    expect send("ann", "COLOR ink 8px\r\n\nSHOW base")
      == "ERR kind base: ink has to be a color\nOK 0"

    reply = write_bytes("ann", "HELLO\nCOLOR ink #111\n", 1s)
    expect reply.bytes() == "ERR unknown that isn't a command\n"
    expect reply.is_closed()
    expect send("bo", "SHOW base") == "OK 0"
  })
}

test "a later step that isn't a command closes the connection too, and no step is taken" {
  with_server(() => {
    apply(["COLOR ink #111; COLOR paper #fff; SIZE gap 0px; PAIR ink paper; THEME dark base"])
    reply = write_bytes("ann", "SET base gap 1px; set base ink #000\n", 1s)
    expect reply.bytes() == "ERR unknown that isn't a command\n"
    expect reply.is_closed()
    expect send("bo", "WATCH dark gap ink paper") == "OK 3\ngap 0px\nink #111111\npaper #ffffff"
  })
}

test "a line can have 512 KB, and one that's longer closes the connection" {
  with_server(() => {
    expect send("cy", "THEMES".pad_end(512 << 10)) == "OK 1\nbase"
    expect send("cy", "THEMES".pad_end((512 << 10) + 1)) == "ERR long a line can have 524288 bytes"

    reply = write_bytes("ann", "SIZE gap 8px{" ".repeat(512 << 10)}\n", 1s)
    expect reply.bytes() == "ERR long a line can have 524288 bytes\n"
    expect reply.is_closed()
    expect send("bo", "SHOW base") == "OK 0"
  })
}

test "a shutdown doesn't wait for an idle client" {
  with_server(() => {
    expect send("ann", "SHOW base") == "OK 0"
    since = checkpoint()
    send_sigterm()
    expect since.exit_codes() == [0]
    expect checkpoint().at - since.at < 1000
  })
}

// ## Time limits

fn is_closed(connection: Str) -> Bool { write_bytes(connection, "", 100ms).is_closed() }

test "a connection that isn't watching is closed after an hour's silence, and no sooner" {
  with_site(() => {
    expect send("bo", each("PAIRS", "WATCH dark gap\nREMOVE-THEME dark")).starts_with("OK 1")
    wait(1h - 5s)
    expect not is_closed("bo")
    wait(10s)
    expect is_closed("bo")
  })
}

test "a line has 30 seconds to arrive, however it trickles in and whatever is sent meanwhile" {
  with_site(() => {
    expect send("bo", each("PAIRS", "WATCH base ink", "WATCH base gap")).starts_with("OK 1")
    expect not write_bytes("bo", "SET base ink #111", 100ms).is_closed()
    for size in 1..=3 {
      wait(9s)
      expect send("ann", "SET base gap {size}px") == "OK"
      expect not write_bytes("bo", " ", 100ms).is_closed()
    }

    wait(4s)
    expect is_closed("bo")
    expect send("ann", "WATCH base ink") == "OK 1\nink #000000"
  })
}

test "a preview that reads nothing for a minute is closed, and no sooner" {
  with_site(() => {
    expect send("slow", add_long_names()).starts_with("OK 500\n")
    for size in 10..14 { expect send("ann", "SET base gap {size}px") == "OK" }

    pause = each(55s, 65s)
    wait(pause)
    expect is_closed("slow") == (pause > 1m)
  })
}

test "a client has that minute to read a large listing too, if there aren't many others" {
  with_site(() => {
    _ = add_long_names()
    set_disk_fault(:slow(2s))  // The edit holds the listings back until the client stops reading.
    expect write_bytes("slow", "SET base gap 9px\n{"SHOW dark\n".repeat(5)}", 100ms).bytes() == ""

    pause = each(55s, 65s)
    wait(pause)
    expect is_closed("slow") == (pause > 1m)
  })
}
