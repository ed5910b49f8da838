// The terms that a preview's claims use, and the lemmas that follow from those claims.
part of preview

// ## What a preview shows

// To a client, a name that has no line is the same as one that's unset.
spec fn value_in(lines: Lines, name: Name) -> Value? { (try lines.get(name)).value }

spec fn is_plain_in(lines: Lines, name: Name) -> Bool {
  lines.get(name) is some(line) and line.is_plain
}

spec fn matches(name: Name, patterns: Patterns) -> Bool {
  any prefix, _ in patterns { name.starts_with(prefix) }
}

pub spec fn Preview.covers(self, name: Name) -> Bool {
  is_plain_in(@lines, name) or matches(name, @patterns)
}

pub spec fn Preview.follows(self, words: [Word]) -> Bool {
  every name: Name { @covers(name) == words.any(word => word.covers(name)) }
}

pub spec fn Preview.showing(self, name: Name) -> Value? { value_in(@lines, name) }

pub spec fn Preview.is_current(self, state: State) -> Bool {
  every name: Name {
    if @covers(name) { @showing(name) == state.resolved(@theme, name) }
  }
}

pub spec fn Preview.is_stale(self, name: Name, state: State) -> Bool {
  @covers(name) and @showing(name) != state.resolved(@theme, name)
}

pub spec fn Preview.sends(self, patch: Patch, name: Name) -> Bool {
  @lines.position(name) is some(at) and patch.has(at)
}

// A plain name always has a line in a fresh preview. One that a pattern covers has to exist.
pub spec fn is_listed(name: Name, words: [Word], state: State) -> Bool {
  words.has(:name(name))
    or (state.sheet.ids.row(name) is not none and words.any(word => word.covers(name)))
}

// ## What its helpers and loops keep true

// They differ only in their first words, and in unset lines that no word names.
spec fn agree(lines: Lines, others: Lines) -> Bool {
  every name: Name {
    value_in(lines, name) == value_in(others, name)
      and is_plain_in(lines, name) == is_plain_in(others, name)
  }
}

// A value has this name, and the pattern covers it.
spec fn is_under(name: Name, prefix: Prefix, state: State) -> Bool {
  state.sheet.ids.row(name) is not none and name.starts_with(prefix)
}

// These are the lines and patterns that the words call for.
spec fn stand_for(lines: Lines, patterns: Patterns, words: [Word], state: State) -> Bool {
  (every name: Name { lines.has(name) == is_listed(name, words, state) })
    and (every name: Name { is_plain_in(lines, name) == words.has(:name(name)) })
    and every prefix: Prefix { patterns.has(prefix) == words.has(:pattern(prefix)) }
}

spec fn are_all_covered(lines: Lines, patterns: Patterns) -> Bool {
  every name: Name {
    if lines.has(name) { is_plain_in(lines, name) or matches(name, patterns) }
  }
}

spec fn has_all_under(lines: Lines, prefix: Prefix, state: State) -> Bool {
  every name: Name {
    if is_under(name, prefix, state) { lines.has(name) }
  }
}

// ## Lemmas

// `catch_up` in a form that a claim can call.
fn caught_up(take preview: Preview, state: State) -> (Preview, Patch) {
  patch = preview.catch_up(state)
  (preview, patch)
}

// **Patches.** A client that applies a patch to what it was showing has what a fresh preview has.
// There always is one, since `open` and `catch_up` both fail just when the theme is missing.
pub proof fn patched_matches_fresh(preview: Preview, words: [Word], state: State, name: Name) {
  require preview.follows(words)

  claim if caught_up(preview, state) returns (next, patch)
      and open(state, preview.theme, words) returns fresh {
    fresh.showing(name)
      == if next.sends(patch, name) { next.showing(name) } else { preview.showing(name) }
  }
}

// **Only what was asked for.** Neither the reply nor any patch has a name that no word covers.
pub proof fn sends_only_covered(preview: Preview, words: [Word], state: State, name: Name) {
  require not words.any(word => word.covers(name))

  claim if open(state, preview.theme, words) returns fresh { not fresh.lines.has(name) }
  claim if preview.follows(words) and caught_up(preview, state) returns (next, patch) {
    not next.sends(patch, name)
  }
}
