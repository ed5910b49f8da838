// The edits that build a site whose themes are combined. A test applies the ones that it needs.

// derby's only parent is sports-dark, which combines sports and dark in that order.
pub const sports_and_dark: List<Text> = [
  "COLOR ink #111; COLOR paper #fff; COLOR brand #036; COLOR link brand; SIZE gap 8px",
  "PAIR ink paper; PAIR link paper",
  "THEME sports base; SET sports brand #063; SET sports gap 12px",
  "THEME dark base; SET dark ink #eee; SET dark paper #222; SET dark link blend(brand, #fff, 60%)",
  "THEME sports-dark sports dark; THEME derby sports-dark",
]

// The same site with dark before sports. That hides an ink which couldn't be read on dark's paper.
pub const dark_and_sports: List<Text> = sports_and_dark + [
  "PARENTS sports-dark dark sports; SET dark paper #000; SET sports ink #020",
  "SET dark gap 10px; SET sports-dark gap 12px",
]

// That site with two more themes, of which print has become the parent of one that's older.
pub const seven_themes: List<Text> =
  dark_and_sports + ["THEME late base dark", "THEME print base; PARENTS sports print"]

// Adds t1 to t93, which brings those seven to the quota. The parents of each are the eight before
// it, so there are far too many paths to follow them all.
pub fn dense_themes() -> Text {
  steps = List.filled_by(92, i => {
    parents = List.filled_by(i + 1, earlier => "t{earlier + 1}").last_items(8).join(" ")
    "THEME t{i + 2} {parents}"
  })

  "THEME t1 base; {steps.join("; ")}"
}
