// What a preview that has patterns is sent.
import server/scenarios
import ./helpers { apply, patched, receive, send, with_server, with_site }

with scenarios

test "a pattern stands for the names that begin with it, current and former, sorted by bytes" {
  with_site(() => {
    expect send("ann", "SIZE g_ 1px; SIZE g9 2px; SIZE g.x 3px; SIZE g-x 4px; RENAME g9 h") == "OK"
    expect send("bo", "WATCH dark g*") == "OK 5\ng-x 4px\ng.x 3px\ng9 2px\ng_ 1px\ngap 8px"
    expect send("bo", "WATCH dark g*") == send("cy", "WATCH dark g-x g.x g9 g_ gap")
    expect send("bo", "WATCH dark gap* gaps* a*") == "OK 1\ngap 8px"
    expect send("bo", "WATCH dark z*") == "OK 0"
  })
}

test "a name that's covered twice has one line, at its first place" {
  with_site(() => {
    expect send("bo", "WATCH dark paper m* nope * ink m*")
      == "OK 5\npaper #000000\nmuted #999999\nnope unset\ngap 8px\nink #ffffff"
  })
}

test "a pattern can have all 64 bytes of a name before its star, and no more" {
  with_site(() => {
    name = "a".repeat(64)
    expect send("ann", "SIZE {name} 1px") == "OK"
    expect send("bo", "WATCH dark {name}*") == "OK 1\n{name} 1px"
    expect send("bo", "WATCH dark {name}a*") == "ERR syntax expected a name or nothing before *"
  })
}

test "a star anywhere else is refused, and the last watch goes on" {
  with_site(() => {
    expect send("bo", "WATCH dark g*") == "OK 1\ngap 8px"
    for word in ["**", "g**", "*g", "g*p", "g*p*", "9*", ".*", "G*", "é*", "g*;"] {
      expect send("bo", "WATCH dark ink {word}").starts_with("ERR syntax ")
    }

    for line in [
      "WATCH *",
      "WATCH * ink",
      "SHOW d*",
      "ORDER *",
      "CLASHES *",
      "THEMES *",
      "SIZE a* 1px",
      "SIZE a g*",
      "SIZE a scale(g*, 2)",
      "SIZE a scale(gap, 2*)",
      "SET * gap 1px",
      "SET dark g* 1px",
      "INHERIT dark *",
      "RENAME g* a",
      "RENAME gap a*",
      "FORGET *",
      "REMOVE *",
      "THEME a *",
      "PARENTS dark s*",
      "REMOVE-THEME s*",
      "PAIR i* paper",
      "PAIR ink paper 7*",
      "UNPAIR ink *",
    ] {
      expect send("bo", line).starts_with("ERR syntax ")
    }

    expect send("bo", "SET base gap 9px") == "OK\nPATCH 1\ngap 9px"
    expect send("bo", each("WATCH* dark ink", "*1")) == "ERR unknown that isn't a command"
  })
}

test "a pattern follows names that are added, renamed, forgotten and removed" {
  with_site(() => {
    expect send("bo", "WATCH dark btn.*") == "OK 0"
    for (line, news) in [
      ("COLOR btn.bg ink; SIZE btn 1px; SIZE btn-x 1px", "PATCH 1\nbtn.bg #ffffff"),
      ("RENAME gap btn.pad", "PATCH 1\nbtn.pad 8px"),
      ("RENAME btn.pad pad", ""),
      ("SET base pad 9px", "PATCH 1\nbtn.pad 9px"),
      ("FORGET btn.pad", "PATCH 1\nbtn.pad unset"),
      ("SET base pad 7px; SIZE btn.tmp 1px; REMOVE btn.tmp", ""),
      ("REMOVE btn.bg", "PATCH 1\nbtn.bg unset"),
      ("SIZE btn.bg pad", "PATCH 1\nbtn.bg 7px"),
      ("REMOVE-THEME dark", "GONE dark"),
    ] {
      expect send("ann", line) == "OK"
      expect receive("bo") == news
    }
  })
}

test "a patch is in the order of the words, even for names that come and go" {
  with_site(() => {
    expect send("ann", "SIZE s2 gap; SIZE s4 gap") == "OK"
    expect send("bo", "WATCH dark z s* gap") == "OK 4\nz unset\ns2 8px\ns4 8px\ngap 8px"
    expect send("bo", "SIZE s3 gap; SIZE s1 gap; REMOVE s2; SIZE z gap; SET base gap 1px")
      == "OK\nPATCH 6\nz 1px\ns1 1px\ns2 unset\ns3 1px\ns4 1px\ngap 1px"
    expect send("bo", "SET base gap 2px") == "OK\nPATCH 5\nz 2px\ns1 2px\ns3 2px\ns4 2px\ngap 2px"
  })
}

const too_many = "ERR full a watch can have 5000 words"

// Asks for this many names that no value has.
fn unset_names(count: Size) -> Text { List.filled_by(count, i => "n{i}").join(" ") }

test "a watch can have 5,000 words and no more, however many names they come to" {
  with_site(() => {
    expect send("bo", "WATCH dark{" g*".repeat(5_000)}") == "OK 1\ngap 8px"
    expect send("bo", "WATCH dark{" z*".repeat(5_001)}") == too_many
    expect send("bo", "WATCH nope * {unset_names(4_997)}") == "ERR missing no theme is called nope"
    expect send("bo", "SET base gap 9px; SET dark ink #eee") == "OK\nPATCH 1\ngap 9px"
    expect send("bo", "WATCH dark * gap i* {unset_names(4_996)}").starts_with("OK 5000\n")
    expect send("bo", "WATCH dark * {unset_names(4_999)}").starts_with("OK 5003\n")
  })
}

test "a watch that grows past 5,000 names is still patched, and matches a fresh one" {
  with_site(() => {
    watch = "WATCH dark * {unset_names(4_996)}"
    first = send("bo", watch)
    expect first.starts_with("OK 5000\n")
    expect send("ann", "RENAME gap space") == "OK"
    expect receive("bo") == "PATCH 1\nspace 8px"
    expect patched(send("fresh", watch)) == patched("{first}\nspace 8px")
    expect send("ann", "SET base gap 9px") == "OK"
    expect receive("bo") == "PATCH 2\ngap 9px\nspace 9px"
  })
}

test "a watch needs a word, and its words are counted before any of them is read" {
  with_server(() => {
    expect send("bo", "WATCH base")
      == "ERR syntax WATCH takes a theme and names, on a line of its own"
    expect send("bo", "WATCH base 9*{" a".repeat(5_000)}") == too_many
    expect send("bo", "WATCH base 9*{" a".repeat(4_999)}")
      == "ERR syntax expected a name or nothing before *"
  })
}

test "a removed value's names are all sent as unset, and a fresh watch has only the plain one" {
  with_site(() => {
    apply(["SET dark gap 0em"])
    expect send("bo", "WATCH dark space g*") == "OK 2\nspace unset\ngap 0em"
    apply(["RENAME gap space"])
    expect receive("bo") == "PATCH 1\nspace 0em"
    apply(["REMOVE gap"])
    expect receive("bo") == "PATCH 2\nspace unset\ngap unset"
    expect send("fresh", "WATCH dark space g*") == "OK 1\nspace unset"
  })
}
