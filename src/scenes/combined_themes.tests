// Themes that have several parents, while a preview of their descendant stays open.
import server/scenarios
import ../model { listing }
import ./combined_site { dark_and_sports, dense_themes, seven_themes, sports_and_dark }
import ./helpers { apply, receive, restart, send, Stop, with_server }

with scenarios

// Builds the site, and opens a preview of derby on the connection of that name.
fn with_derby(site: [Text], scenario: fn()) {
  with_server(() => {
    apply(site)
    expect send("derby", "WATCH derby ink paper link gap").starts_with("OK 4\n")
    scenario()
  })
}

const unreadable = "ERR contrast sports-dark: ink #002200 on paper #000000 is 1.22, and needs 4.50"

test "a combined theme takes each definition from the first theme in its order that has one" {
  with_server(() => {
    apply(sports_and_dark)
    expect send("ann", "SHOW sports-dark") == """
      OK 5
      brand #006633 sports #006633
      gap 12px sports 12px
      ink #eeeeee dark #eeeeee
      link #99c2ad dark blend(brand, #ffffff, 60%)
      paper #222222 dark #222222
      """
    expect send("ann", "ORDER derby") == "OK 5\nderby\nsports-dark\nsports\ndark\nbase"
    expect send("ann", "CLASHES derby") == "OK 0"
    expect send("derby", "WATCH derby ink paper link gap")
      == "OK 4\nink #eeeeee\npaper #222222\nlink #99c2ad\ngap 12px"
  })
}

test "an edit to a parent reaches a combined theme's previews, or is refused for its sake" {
  with_derby(sports_and_dark, () => {
    apply(["SET dark paper #000"])
    expect receive("derby") == "PATCH 1\npaper #000000"
    expect send("ann", "SET sports ink #020") == unreadable
    expect receive("derby") == ""
  })
}

test "an override that an earlier parent hides is a clash, and sends nothing until they swap" {
  with_derby(sports_and_dark, () => {
    apply(["SET dark gap 10px"])
    expect receive("derby") == ""
    expect send("ann", "CLASHES derby") == "OK 1\ngap sports dark"

    apply(["PARENTS sports-dark dark sports"])
    expect receive("derby") == "PATCH 1\ngap 10px"
  })
}

test "an override that would be unreadable in a combined theme is accepted while it's hidden" {
  with_derby(sports_and_dark + ["SET dark paper #000; PARENTS sports-dark dark sports"], () => {
    apply(["SET sports ink #020"])
    expect receive("derby") == ""
    expect send("ann", "CLASHES derby") == "OK 1\nink dark sports"
  })
}

test "a combined theme's own override settles that value's clash, and no other" {
  with_derby(dark_and_sports + ["INHERIT sports-dark gap"], () => {
    expect send("ann", "CLASHES derby") == "OK 2\ngap dark sports\nink dark sports"
    apply(["SET sports-dark gap 12px"])
    expect receive("derby") == "PATCH 1\ngap 12px"
    expect send("ann", "CLASHES derby") == "OK 1\nink dark sports"
  })
}

fn every_listing() -> List<Text> {
  themes = ["base", "sports", "dark", "sports-dark", "derby"]
  lines = themes.flat_map(theme => ["SHOW {theme}", "ORDER {theme}", "CLASHES {theme}"])
  (lines + ["THEMES", "PAIRS", "FORMER"]).map(line => send("ann", line))
}

test "a refused edit to combined themes changes no listing, and sends nothing" {
  with_derby(dark_and_sports, () => {
    before = every_listing()
    expect send("ann", "PARENTS sports-dark sports dark") == unreadable
    for (line, refusal) in [
      ("SET sports link #030; SET sports brand link", "cycle sports-dark: brand -> link -> brand"),
      ("PARENTS sports derby; PARENTS sports base", "cycle sports:"),
      ("PARENTS base dark", "cycle base:"),
      ("REMOVE-THEME sports", "used "),
      ("THEME x dark dark", "syntax "),
      ("THEME x dark nope", "missing "),
      ("ORDER x", "missing "),
    ] {
      expect send("ann", line).starts_with("ERR {refusal}")
    }

    expect every_listing() == before
    expect receive("derby") == ""
  })
}

test "base is last in an order, even if it's written as the first parent" {
  with_server(() => {
    apply(dark_and_sports + ["THEME late base dark"])
    expect send("ann", "ORDER late") == "OK 3\nlate\ndark\nbase"
  })
}

test "new themes and parents that change no result send nothing, and survive a restart" {
  with_derby(dark_and_sports, () => {
    apply(["THEME late base dark", "THEME print base; PARENTS sports print"])
    expect receive("derby") == ""

    restart(each(Stop.all))
    expect send("bo", "THEMES") == """
      OK 7
      base
      sports print
      dark base
      sports-dark dark sports
      derby sports-dark
      late base dark
      print base
      """
    expect send("bo", "ORDER derby") == "OK 6\nderby\nsports-dark\ndark\nsports\nprint\nbase"
  })
}

test "themes that have eight parents each are ordered and checked without following every path" {
  with_server(() => {
    apply(seven_themes)
    restart(each(Stop.all))
    expect send("bo", dense_themes()) == "OK"
    expect send("bo", "ORDER t93") == listing(List.filled_by(93, i => "t{93 - i}") + ["base"])
    expect send("bo", "PARENTS t1 t93").starts_with("ERR cycle t1:")
    expect send("bo", "PARENTS t93 t1 t2 t3 t4 t5 t6 t7 t8 t9").starts_with("ERR full ")
  })
}
