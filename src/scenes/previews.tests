// What a preview of plain names is sent.
import server/scenarios { set_disk_fault, wait, write_bytes }
import ./helpers { add_long_names, apply, patched, receive, send, unsaved, with_server, with_site }

with scenarios

test "a preview is sent only the values that it uses and that changed in its theme" {
  with_site(() => {
    expect send("sports", "WATCH sports muted gap muted") == "OK 2\nmuted #666666\ngap 8px"
    expect send("dark", "WATCH dark muted gap") == "OK 2\nmuted #999999\ngap 8px"

    expect send("ann", "SET base ink #005") == "OK"
    expect receive("sports") == "PATCH 1\nmuted #666699"
    expect receive("dark") == ""

    expect send("ann", "SET base gap 1rem; SET dark muted ink") == "OK"
    expect receive("sports") == "PATCH 1\ngap 1rem"
    expect receive("dark") == "PATCH 2\nmuted #ffffff\ngap 1rem"
  })
}

test "an edit that's refused, or that comes to the same result, sends nothing" {
  with_site(() => {
    expect send("sports", "WATCH sports muted gap") == "OK 2\nmuted #666666\ngap 8px"
    expect send("ann", "SET sports gap scale(4px, 2)") == "OK"
    expect send("ann", "SET base ink #000001") == "OK"
    expect receive("sports") == "PATCH 1\nmuted #666667"

    expect send("ann", "SET base ink #000002") == "OK"  // The blend rounds to the same color.
    expect send("ann", "SET base ink #eee").starts_with("ERR contrast base:")
    expect receive("sports") == ""
  })
}

test "a rename sends nothing, and previews of the old name and the new both go on working" {
  with_site(() => {
    expect send("old", "WATCH dark ink muted") == "OK 2\nink #ffffff\nmuted #999999"
    expect send("ann", "RENAME ink text") == "OK"
    expect receive("old") == ""
    expect send("fresh", "WATCH dark ink muted") == "OK 2\nink #ffffff\nmuted #999999"
    expect send("new", "WATCH dark text") == "OK 1\ntext #ffffff"

    expect send("ann", "SET dark text #ff0") == "OK"
    expect receive("old") == "PATCH 2\nink #ffff00\nmuted #999900"
    expect receive("new") == "PATCH 1\ntext #ffff00"

    expect send("ann", "FORGET ink") == "OK"
    expect receive("old") == "PATCH 1\nink unset"
    expect receive("new") == ""
  })
}

test "a name is unset until a value has it, and again once that's removed" {
  with_site(() => {
    expect send("dark", "WATCH dark link") == "OK 1\nlink unset"
    expect send("ann", "COLOR link ink") == "OK"
    expect receive("dark") == "PATCH 1\nlink #ffffff"
    expect send("ann", "REMOVE link") == "OK"
    expect receive("dark") == "PATCH 1\nlink unset"
  })
}

test "a preview ends when its theme is removed" {
  with_site(() => {
    expect send("dark", "WATCH dark ink") == "OK 1\nink #ffffff"
    expect send("ann", "REMOVE-THEME dark") == "OK"
    expect receive("dark") == "GONE dark"
    expect send("dark", "WATCH dark ink") == "ERR missing no theme is called dark"
    expect send("ann", "THEME dark base") == "OK"
    expect receive("dark") == ""
  })
}

test "a preview goes on if its theme is removed and added again in one edit" {
  with_site(() => {
    expect send("dark", "WATCH dark ink gap") == "OK 2\nink #ffffff\ngap 8px"
    expect send("ann", "REMOVE-THEME dark; THEME dark sports") == "OK"
    expect receive("dark") == "PATCH 1\nink #000000"
  })
}

test "a WATCH replaces the one before unless it's refused, and a preview can edit too" {
  with_site(() => {
    expect send("bo", "WATCH base ink") == "OK 1\nink #000000"
    expect send("bo", "WATCH dark gap") == "OK 1\ngap 8px"
    expect send("bo", "WATCH nope ink") == "ERR missing no theme is called nope"
    expect send("bo", "SET base ink #111; SET base gap 9px") == "OK\nPATCH 1\ngap 9px"
  })
}

test "a preview gets its patches after a day's silence, and while it's partway through a line" {
  with_site(() => {
    expect send("dark", "WATCH dark gap") == "OK 1\ngap 8px"
    wait(24h)
    expect write_bytes("dark", "PAI", 1s).bytes() == ""
    expect send("bo", "SET base gap 9px") == "OK"
    expect receive("dark") == "PATCH 1\ngap 9px"
    expect send("dark", "RS") == "OK 1\nink paper 4.50"
  })
}

test "a preview that stops reading holds nobody up, and then skips to the latest values" {
  with_site(() => {
    watch = add_long_names()
    first = send("slow", watch)
    for size in 10..20 { expect send("ann", "SET base gap {size}px") == "OK" }

    patches = receive("slow")
    expect patches.count("PATCH") < 10
    expect patched("{first}\n{patches}") == patched(send("fresh", watch))
  })
}

test "a preview isn't sent an edit that couldn't be saved" {
  with_site(() => {
    expect send("dark", "WATCH dark gap") == "OK 1\ngap 8px"
    set_disk_fault(:full)
    expect send("ann", "SET base gap 9px") == unsaved
    expect receive("dark") == ""
    expect send("fresh", "WATCH dark gap") == "OK 1\ngap 8px"
  })
}

// Starts with a preview, on the connection "dark", of a theme that overrides nothing.
fn with_plain_preview(scenario: fn()) {
  with_server(() => {
    apply(["COLOR ink #111; COLOR paper #fff; SIZE gap 0px; PAIR ink paper; THEME dark base"])
    expect send("dark", "WATCH dark gap ink paper") == "OK 3\ngap 0px\nink #111111\npaper #ffffff"
    scenario()
  })
}

test "a zero is sent when its unit changes, but not its sign, or if it's only changed back" {
  with_plain_preview(() => {
    for (line, news) in [
      ("SET base gap 9px; SET base gap 0px", ""),
      ("SET dark gap 0em", "PATCH 1\ngap 0em"),
      ("SET dark gap scale(-3em, 0)", ""),
    ] {
      apply([line])
      expect receive("dark") == news
    }
  })
}

test "a preview follows a name to a new value, while the pair stays with the old one" {
  with_plain_preview(() => {
    apply(["RENAME ink text; FORGET ink; COLOR ink #fff"])
    expect receive("dark") == "PATCH 1\nink #ffffff"
    expect send("ann", "PAIRS") == "OK 1\ntext paper 4.50"
    expect send("ann", "FORMER") == "OK 0"
  })
}
