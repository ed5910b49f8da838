// What one preview has been sent, and what it has to be sent next. A patch is the difference from
// the current state, and not a replay of edits, so a slow preview skips ahead and needs no queue.
import ./name { Name, Prefix }
import ./palette { Palette }
import ./protocol { Word }
import ./state { State }
import ./value { Value }

// The positions in a preview of the lines to send, which hold until it next catches up. A copy of
// the lines would double what a preview holds while its client isn't reading.
pub type Patch = List<Size>

// Which of the WATCH's words is meant, counting from 0.
type WordIndex = u16

// What the client was last told of one name.
data Line {
  value: Value? = none,    // A name that no token has is unset, and may get a value later.
  first_word: WordIndex,   // The first that covers its name. A patch is sorted by this.
  is_plain: Bool = false,  // Whether a word is just its name, so that it stays while it's unset.
}

type Lines = Map<Name, Line>

// To a client, a name that has no line is the same as one that's unset.
spec fn value_in(lines: Lines, name: Name) -> Value? { (try lines.get(name)).value }

spec fn is_plain_in(lines: Lines, name: Name) -> Bool {
  lines.get(name) is some(line) and line.is_plain
}

// They differ only in their first words, and in unset lines that no word names.
spec fn agree(lines: Lines, others: Lines) -> Bool {
  every name: Name {
    value_in(lines, name) == value_in(others, name)
      and is_plain_in(lines, name) == is_plain_in(others, name)
  }
}

pub type Preview { pub readonly theme: Name, lines: Lines, patterns: Map<Prefix, WordIndex> }
  claim every name, line in @lines { line.is_plain or matches(name, @patterns) }

spec fn matches(name: Name, patterns: Map<Prefix, WordIndex>) -> Bool {
  any prefix, _ in patterns { name.starts_with(prefix) }
}

pub spec fn Preview.covers(self, name: Name) -> Bool {
  is_plain_in(@lines, name) or matches(name, @patterns)
}

pub spec fn Preview.follows(self, words: [Word]) -> Bool {
  every name: Name { @covers(name) == words.any(word => word.covers(name)) }
}

pub spec fn Preview.showing(self, name: Name) -> Value? { value_in(@lines, name) }

pub fn Preview.size(self) -> Size { @lines.size }

pub fn Preview.line(self, at: Size) -> Text {
  "{@lines.key_at(at)} {@lines.value_at(at).value?.css() else "unset"}"
}

pub spec fn Preview.is_current(self, state: State) -> Bool {
  every name: Name {
    if @covers(name) { @showing(name) == state.resolved(@theme, name) }
  }
}

pub spec fn Preview.is_stale(self, name: Name, state: State) -> Bool {
  @covers(name) and @showing(name) != state.resolved(@theme, name)
}

pub spec fn Preview.sends(self, patch: Patch, name: Name) -> Bool {
  @lines.position(name) is some(at) and patch.has(at)
}

// A plain name always has a line in a fresh preview. One that a pattern covers has to exist.
pub spec fn is_listed(name: Name, words: [Word], state: State) -> Bool {
  words.has(:name(name))
    or (state.sheet.ids.row(name) is not none and words.any(word => word.covers(name)))
}

// Fails if there's no such theme, as do the methods.
pub fn open(state: State, theme: Name, words: [Word]) -> Preview {
  claim succeeds == state.has_palette(theme)
  claim if succeeds {
    result.theme == theme and result.follows(words) and result.is_current(state)
  }

  claim if succeeds {
    every name: Name { result.lines.has(name) == is_listed(name, words, state) }
  }

  palette = state.palette(theme)
  var lines = Lines(), patterns = Map<Prefix, WordIndex>()
  for done, word in words {
    invariant every name: Name { lines.has(name) == is_listed(name, words[..done], state) }
    invariant every name: Name { is_plain_in(lines, name) == words[..done].has(:name(name)) }
    invariant every prefix: Prefix { patterns.has(prefix) == words[..done].has(:pattern(prefix)) }

    word_index = u16(done)
    match word {
      :name(name) => lines.get_or_insert(name, Line { first_word: word_index }).is_plain = true
      :pattern(prefix) if patterns.has(prefix) => {}
      :pattern(prefix) => {
        patterns[prefix] = word_index
        add_lines(edit lines, state, prefix, word_index)
      }
    }
  }

  _ = refresh(edit lines, state, palette)
  lines.shrink_to_fit()
  patterns.shrink_to_fit()
  Preview { theme, lines, patterns }
}

spec fn is_under(name: Name, prefix: Prefix, state: State) -> Bool {
  state.sheet.ids.row(name) is not none and name.starts_with(prefix)
}

// Adds an unset line for each name that the pattern covers, unless it has a line already. The names
// aren't listed first, since the gaps that a list leaves can add half to a connection's memory.
fn add_lines(edit lines: Lines, state: State, prefix: Prefix, word_index: WordIndex) {
  claim agree(lines, old lines)
  claim every name: Name {
    lines.has(name) == ((old lines).has(name) or is_under(name, prefix, state))
  }

  for row in state.sheet.ids.all().with_prefix(prefix) {
    invariant every name: Name {
      (lines.has(name) or _rest.rows_left().has(name))
        == ((old lines).has(name) or is_under(name, prefix, state))
    }

    edit line = lines.get_or_insert(row.key(), Line { first_word: word_index })

    // A later word may have named it before it existed.
    line.first_word = min(line.first_word, word_index)
  }
}

// Gives each line its current value, and returns the positions of those that this changed.
fn refresh(edit lines: Lines, state: State, palette: Palette) -> List<Size> {
  claim result.all(at => at < lines.size) and result.all_distinct(at => at)
  claim every name: Name {
    lines.has(name) == (old lines).has(name)
      and is_plain_in(lines, name) == is_plain_in(old lines, name)
  }

  claim every name: Name {
    if lines.position(name) is some(at) {
      value_in(lines, name) == state.look_up(palette, name)
        and result.has(at) == (value_in(lines, name) != value_in(old lines, name))
    }
  }

  var changed = List<Size>()
  for at in 0..lines.size {
    invariant every name: Name {
      if lines.position(name) is some(each) {
        (each >= at or value_in(lines, name) == state.look_up(palette, name))
          and changed.has(each) == (value_in(lines, name) != value_in(old lines, name))
      }
    }

    current = state.look_up(palette, lines.key_at(at))
    if current != lines.value_at(at).value {
      lines.value_at(at).value = current
      changed.push(at)
    }
  }

  changed
}

// Returns the patch to send, and counts it as sent.
pub fn Preview.catch_up(edit self, state: State) -> Patch {
  claim succeeds == state.has_palette(@theme)
  claim if succeeds { @is_current(state) and result.all(at => at < @size()) }
  claim if succeeds {
    every name: Name { @sends(result, name) == (old self).is_stale(name, state) }
  }

  // No name is sent twice, however many words cover it.
  claim if succeeds { result.all_distinct(at => @lines.key_at(at)) }

  claim @theme == old @theme and every name: Name { @covers(name) == (old self).covers(name) }

  palette = state.palette(@theme)
  if @patterns.is_empty() { return refresh(edit @lines, state, palette) }

  // Forget the names that the last patch said were gone, and find any that have come.
  @lines.retain((_, line) => line.is_plain or line.value is not none)
  for prefix, word_index in @patterns {
    invariant agree(@lines, old @lines)
    invariant every name: Name {
      if @lines.has(name) { is_plain_in(@lines, name) or matches(name, @patterns) }
    }

    invariant every done, _ in @patterns {
      _rest.has(done) or every name: Name {
        if is_under(name, done, state) { @lines.has(name) }
      }
    }

    add_lines(edit @lines, state, prefix, word_index)
  }

  @lines.shrink_to_fit()

  var patch = refresh(edit @lines, state, palette)
  patch.sort_by(at => (@lines.value_at(at).first_word, @lines.key_at(at)[..]))
  patch
}

pub fn Preview.has_news(self, state: State) -> Bool {
  claim result == not (state.has_palette(@theme) and @is_current(state))

  palette = state.palette(@theme) catch _ { return true }  // Its theme is gone.
  @lines.any((name, line) => line.value != state.look_up(palette, name))
    or @patterns.any((prefix, _) => @lacks_a_line(state, palette, prefix))
}

fn Preview.lacks_a_line(self, state: State, palette: Palette, prefix: Prefix) -> Bool {
  claim result == any name: Name {
    name.starts_with(prefix) and not @lines.has(name) and state.look_up(palette, name) is not none
  }

  for row in state.sheet.ids.all().with_prefix(prefix) {
    if not @lines.has(row.key()) and palette.values.has(row.value()) { return true }
  }

  false
}

// `catch_up` in a form that a claim can call.
fn caught_up(take preview: Preview, state: State) -> (Preview, Patch) {
  patch = preview.catch_up(state)
  (preview, patch)
}

// **Patches.** A client that applies a patch to what it was showing has what a fresh preview has.
// There always is one, since `open` and `catch_up` both fail just when the theme is missing.
pub proof fn patched_matches_fresh(preview: Preview, words: [Word], state: State, name: Name) {
  require preview.follows(words)

  claim if caught_up(preview, state) returns (next, patch)
      and open(state, preview.theme, words) returns fresh {
    fresh.showing(name)
      == if next.sends(patch, name) { next.showing(name) } else { preview.showing(name) }
  }
}

// **Only what was asked for.** Neither the reply nor any patch has a name that no word covers.
pub proof fn sends_only_covered(preview: Preview, words: [Word], state: State, name: Name) {
  require not words.any(word => word.covers(name))

  claim if open(state, preview.theme, words) returns fresh { not fresh.lines.has(name) }
  claim if preview.follows(words) and caught_up(preview, state) returns (next, patch) {
    not next.sends(patch, name)
  }
}
