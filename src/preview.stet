// What one preview has been sent, and what it has to be sent next. A patch is the difference from
// the current state, and not a replay of edits, so a slow preview skips ahead and needs no queue.
// The terms in the claims are defined in proofs/preview.stet.
part proofs/preview

import ./name { Name, Prefix }
import ./palette { Palette }
import ./protocol { Word }
import ./state { State }
import ./value { Value }

// The positions in a preview of the lines to send, which hold until it next catches up. A copy of
// the lines would double what a preview holds while its client isn't reading.
pub type Patch = List<Size>

// Which of the WATCH's words is meant, counting from 0.
type WordIndex = u16

// What the client was last told of one name.
data Line {
  value: Value? = none,    // A name that no token has is unset, and may get a value later.
  first_word: WordIndex,   // The first that covers its name. A patch is sorted by this.
  is_plain: Bool = false,  // Whether a word is just its name, so that it stays while it's unset.
}

type Lines = Map<Name, Line>

// Each pattern, and the first word that was that pattern.
type Patterns = Map<Prefix, WordIndex>

pub type Preview { pub readonly theme: Name, lines: Lines, patterns: Patterns }
  claim every name, line in @lines { line.is_plain or matches(name, @patterns) }

pub fn Preview.size(self) -> Size { @lines.size }

pub fn Preview.line(self, at: Size) -> Text {
  "{@lines.key_at(at)} {@lines.value_at(at).value?.css() else "unset"}"
}

// Fails if there's no such theme, as do the methods.
pub fn open(state: State, theme: Name, words: [Word]) -> Preview {
  claim succeeds == state.has_palette(theme)
  claim if succeeds {
    result.theme == theme and result.follows(words) and result.is_current(state)
  }

  claim if succeeds {
    every name: Name { result.lines.has(name) == is_listed(name, words, state) }
  }

  palette = state.palette(theme)
  var lines = Lines(), patterns = Patterns()
  for done, word in words {
    invariant stand_for(lines, patterns, words[..done], state)

    word_index = u16(done)
    match word {
      :name(name) => lines.get_or_insert(name, Line { first_word: word_index }).is_plain = true
      :pattern(prefix) if patterns.has(prefix) => {}
      :pattern(prefix) => {
        patterns[prefix] = word_index
        add_lines(edit lines, state, prefix, word_index)
      }
    }
  }

  _ = refresh(edit lines, state, palette)
  lines.shrink_to_fit()
  patterns.shrink_to_fit()
  Preview { theme, lines, patterns }
}

// Returns the patch to send, and counts it as sent.
pub fn Preview.catch_up(edit self, state: State) -> Patch {
  claim succeeds == state.has_palette(@theme)
  claim if succeeds { @is_current(state) and result.all(at => at < @size()) }
  claim if succeeds {
    every name: Name { @sends(result, name) == (old self).is_stale(name, state) }
  }

  // No name is sent twice, however many words cover it.
  claim if succeeds { result.all_distinct(at => @lines.key_at(at)) }

  claim @theme == old @theme and every name: Name { @covers(name) == (old self).covers(name) }

  palette = state.palette(@theme)
  if @patterns.is_empty() { return refresh(edit @lines, state, palette) }

  // Forget the names that the last patch said were gone, and find any that have come.
  @lines.retain((_, line) => line.is_plain or line.value is not none)
  for prefix, word_index in @patterns {
    invariant agree(@lines, old @lines) and are_all_covered(@lines, @patterns)
    invariant every done, _ in @patterns { _rest.has(done) or has_all_under(@lines, done, state) }

    add_lines(edit @lines, state, prefix, word_index)
  }

  @lines.shrink_to_fit()

  var patch = refresh(edit @lines, state, palette)
  patch.sort_by(at => (@lines.value_at(at).first_word, @lines.key_at(at)[..]))
  patch
}

pub fn Preview.has_news(self, state: State) -> Bool {
  claim result == not (state.has_palette(@theme) and @is_current(state))

  palette = state.palette(@theme) catch _ { return true }  // Its theme is gone.
  @lines.any((name, line) => line.value != state.look_up(palette, name))
    or @patterns.any((prefix, _) => @lacks_a_line(state, palette, prefix))
}

// ## Helpers

// Adds an unset line for each name that the pattern covers, unless it has a line already. The names
// aren't listed first, since the gaps that a list leaves can add half to a connection's memory.
fn add_lines(edit lines: Lines, state: State, prefix: Prefix, word_index: WordIndex) {
  claim agree(lines, old lines)
  claim every name: Name {
    lines.has(name) == ((old lines).has(name) or is_under(name, prefix, state))
  }

  for row in state.sheet.ids.all().with_prefix(prefix) {
    invariant every name: Name {
      (lines.has(name) or _rest.rows_left().has(name))
        == ((old lines).has(name) or is_under(name, prefix, state))
    }

    edit line = lines.get_or_insert(row.key(), Line { first_word: word_index })

    // A later word may have named it before it existed.
    line.first_word = min(line.first_word, word_index)
  }
}

// Gives each line its current value, and returns the positions of those that this changed.
fn refresh(edit lines: Lines, state: State, palette: Palette) -> List<Size> {
  claim result.all(at => at < lines.size) and result.all_distinct(at => at)
  claim every name: Name {
    lines.has(name) == (old lines).has(name)
      and is_plain_in(lines, name) == is_plain_in(old lines, name)
  }

  claim every name: Name {
    if lines.position(name) is some(at) {
      value_in(lines, name) == state.look_up(palette, name)
        and result.has(at) == (value_in(lines, name) != value_in(old lines, name))
    }
  }

  var changed = List<Size>()
  for at in 0..lines.size {
    invariant every name: Name {
      if lines.position(name) is some(each) {
        (each >= at or value_in(lines, name) == state.look_up(palette, name))
          and changed.has(each) == (value_in(lines, name) != value_in(old lines, name))
      }
    }

    current = state.look_up(palette, lines.key_at(at))
    if current != lines.value_at(at).value {
      lines.value_at(at).value = current
      changed.push(at)
    }
  }

  changed
}

fn Preview.lacks_a_line(self, state: State, palette: Palette, prefix: Prefix) -> Bool {
  claim result == any name: Name {
    name.starts_with(prefix) and not @lines.has(name) and state.look_up(palette, name) is not none
  }

  for row in state.sheet.ids.all().with_prefix(prefix) {
    if not @lines.has(row.key()) and palette.values.has(row.value()) { return true }
  }

  false
}
