// A gallery watches a site that has 100 combined themes, by patterns.
import server/scenarios
import ./combined_site { dense_themes, seven_themes }
import ./helpers { apply, receive, restart, send, Stop, with_server }

with scenarios

// The site has 11 names, of which gutter is a former one. The first five were saved before a
// restart, so a pattern has to find names of both ages.
fn with_buttons(scenario: fn()) {
  with_server(() => {
    apply(seven_themes)
    restart(each(Stop.all))
    scenarios.close("ann")  // Her next line then opens a new connection.
    apply([
      dense_themes(),
      "COLOR btn.bg brand; COLOR btn.text #fff; SIZE btn.pad scale(gap, 0.5); SIZE btn-wide 20rem",
      "SIZE gutter scale(gap, 2); RENAME gutter column-gap",
    ])

    scenario()
  })
}

test "a pattern is sent what it covers when any of its theme's ancestors changes that" {
  with_buttons(() => {
    expect send("gallery", "WATCH derby btn.*")
      == "OK 3\nbtn.bg #006633\nbtn.pad 6px\nbtn.text #ffffff"
    for (line, news) in [
      ("SET sports brand #052", "PATCH 1\nbtn.bg #005522"),
      ("SET dark ink #ddd", ""),
      ("SET sports-dark gap 16px", "PATCH 1\nbtn.pad 8px"),
    ] {
      apply([line])
      expect receive("gallery") == news
    }
  })
}

test "a pattern's names go in its place among the words, with their results in that theme" {
  with_buttons(() => {
    apply(["SET sports brand #052; SET dark ink #ddd; SET sports-dark gap 16px"])
    expect send("gallery", "WATCH derby btn.text nope btn* ink") == """
      OK 6
      btn.text #ffffff
      nope unset
      btn-wide 20rem
      btn.bg #005522
      btn.pad 8px
      ink #dddddd
      """

    expect send("gallery", "WATCH base ink* g*") == "OK 3\nink #111111\ngap 8px\ngutter 16px"
    expect send("gallery", "WATCH base *") == """
      OK 11
      brand #003366
      btn-wide 20rem
      btn.bg #003366
      btn.pad 4px
      btn.text #ffffff
      column-gap 16px
      gap 8px
      gutter 16px
      ink #111111
      link #003366
      paper #ffffff
      """
  })
}

test "a watch that covers nothing is told when its theme goes, and can then watch another" {
  with_buttons(() => {
    expect send("gallery", "WATCH t93 zz*") == "OK 0"
    apply(["REMOVE-THEME t93"])
    expect receive("gallery") == "GONE t93"
    expect send("gallery", "WATCH dark p*") == "OK 1\npaper #000000"
  })
}

test "a watch by a pattern goes on after a misplaced star or a missing theme is refused" {
  with_buttons(() => {
    expect send("gallery", "WATCH dark p*") == "OK 1\npaper #000000"
    for line in ["WATCH dark *.bg", "WATCH dark btn**", "WATCH dark 9*", "WATCH d* ink"] {
      expect send("gallery", line).starts_with("ERR syntax ")
    }

    expect send("ann", "REMOVE btn*").starts_with("ERR syntax ")
    expect send("gallery", "WATCH nope *").starts_with("ERR missing ")
    apply(["SET dark paper #111"])
    expect receive("gallery") == "PATCH 1\npaper #111111"
  })
}

// Adds s1 to s4989, which brings the site to 5,000 names. A preview of others is sent nothing.
fn add_the_most_names() {
  expect send("gallery", "WATCH dark p*") == "OK 1\npaper #000000"
  for steps in List.filled_by(4_989, i => "SIZE s{i + 1} 1px").chunks(1_000) {
    apply([steps.join("; ")])
    expect receive("gallery") == ""
  }
}

test "only a watch's words are limited, so a preview can reload after a rename adds a name" {
  with_buttons(() => {
    add_the_most_names()
    overlapping = send("gallery", "WATCH base * s* ink")
    expect overlapping.starts_with("OK 5000\n") and overlapping.ends_with("\ns999 1px")
    longer = send("gallery", "WATCH base * nope")
    expect longer.starts_with("OK 5001\n") and longer.ends_with("\nnope unset")

    reply = send("gallery", "WATCH base *")
    lines = reply.strip_prefix("OK 5000\n") else panic("expected 5,000 names")
    apply(["RENAME s1 u1"])
    expect receive("gallery") == "PATCH 1\nu1 1px"
    expect send("reloaded", "WATCH base *") == "OK 5001\n{lines}\nu1 1px"
    expect send("reloaded", "WATCH base{" ink".repeat(5_001)}")
      == "ERR full a watch can have 5000 words"
  })
}
