// What one preview has been sent, and what it has to be sent next. A patch is the difference from
// the current state, and not a replay of edits, so a slow preview skips ahead and needs no queue.
import ./name { Name }
import ./palette { Palette }
import ./protocol { Word }
import ./state { State }
import ./value { Value }

// Some names with their values. A name that no token has is none, and may get a value later.
pub type View = Map<Name, Value?>

pub type Preview {
  pub readonly theme: Name,
  pub readonly shown: View,

  // The WATCH's words, if any is a pattern. Otherwise there are none, since `shown` has them all.
  words: List<Word>,
}
  claim @words.is_empty() or every name, _ in @shown { @words.any(word => word.covers(name)) }
  claim every word in @words {
    if word is :name(name) { @shown.has(name) }
  }

pub spec fn Preview.covers(self, name: Name) -> Bool {
  if @words.is_empty() { @shown.has(name) } else { @words.any(word => word.covers(name)) }
}

pub spec fn Preview.follows(self, words: [Word]) -> Bool {
  every name: Name { @covers(name) == words.any(word => word.covers(name)) }
}

// To a client, a name that has no line is the same as one that's unset.
pub fn Preview.showing(self, name: Name) -> Value? { @shown.get(name) else none }

pub spec fn Preview.is_current(self, state: State) -> Bool {
  every name: Name {
    if @covers(name) { @showing(name) == state.resolved(@theme, name) }
  }
}

// The patch has each name that this preview covers and whose value has changed, and nothing else.
pub spec fn Preview.needs(self, patch: View, state: State) -> Bool {
  every name: Name {
    if @covers(name) and @showing(name) != state.resolved(@theme, name) {
      patch.get(name) == some(state.resolved(@theme, name))
    } else {
      not patch.has(name)
    }
  }
}

// A plain name always has a line in a fresh preview. One that a pattern covers has to exist.
pub spec fn is_listed(name: Name, words: [Word], state: State) -> Bool {
  words.has(:name(name))
    or (state.sheet.ids.row(name) is not none and words.any(word => word.covers(name)))
}

// Fails if there's no such theme, as do the methods.
pub fn open(state: State, theme: Name, words: [Word]) -> Preview {
  claim succeeds == state.has_palette(theme)
  claim if succeeds {
    result.theme == theme and result.follows(words) and result.is_current(state)
  }

  claim if succeeds {
    every name: Name { result.shown.has(name) == is_listed(name, words, state) }
  }

  palette = state.palette(theme)
  if words.all(word => word is :name(_)) {
    return Preview { theme, shown: view(state, palette, words), words: [] }
  }

  distinct = Set.of(words).keys()  // A repeated pattern would look through its names again.
  Preview { theme, shown: view(state, palette, distinct), words: distinct }
}

// A name that's covered twice keeps its first place.
fn view(state: State, palette: Palette, words: [Word]) -> View {
  claim every name: Name {
    if is_listed(name, words, state) {
      result.get(name) == some(state.look_up(palette, name))
    } else {
      not result.has(name)
    }
  }

  var shown = View()
  for done, word in words {
    invariant every name: Name { shown.has(name) == is_listed(name, words[..done], state) }
    invariant every name, value in shown { value == state.look_up(palette, name) }

    match word {
      :name(name) => shown[name] = state.look_up(palette, name)
      :pattern(prefix) => {
        names = state.sheet.names_beginning(prefix)
        spec before = shown
        for at, name in names {
          invariant every each: Name {
            shown.has(each) == (before.has(each) or names[..at].has(each))
          }

          invariant every each, value in shown { value == state.look_up(palette, each) }

          shown[name] = state.look_up(palette, name)
        }
      }
    }
  }

  shown
}

// Returns the values that have changed since they were last sent, and then those of any new names.
fn Preview.patch(self, state: State) -> View {
  claim succeeds == state.has_palette(@theme)
  claim if succeeds { @needs(result, state) }

  palette = state.palette(@theme)
  var patch = View()
  for name, shown in @shown {
    invariant every each: Name {
      if @shown.has(each)
          and not _rest.has(each)
          and @showing(each) != state.resolved(@theme, each) {
        patch.get(each) == some(state.resolved(@theme, each))
      } else {
        not patch.has(each)
      }
    }

    current = state.look_up(palette, name)
    if current != shown { patch[name] = current }
  }

  prove every name: Name { state.look_up(palette, name) == state.resolved(@theme, name) }

  @add_new_names(edit patch, state, palette)
  patch
}

// A pattern covers this name and a value has it, but it has no line yet.
spec fn is_new(name: Name, words: [Word], shown: View, state: State, palette: Palette) -> Bool {
  not shown.has(name)
    and words.any(word => word.covers(name))
    and state.look_up(palette, name) is not none
}

fn Preview.add_new_names(self, edit patch: View, state: State, palette: Palette) {
  claim every name: Name {
    if is_new(name, @words, @shown, state, palette) {
      patch.get(name) == some(state.look_up(palette, name))
    } else {
      patch.get(name) == (old patch).get(name)
    }
  }

  for word in @words {
    :pattern(prefix) = word else continue
    names = state.sheet.names_beginning(prefix)
    spec before = patch
    for at, name in names {
      invariant every each: Name {
        if names[..at].has(each) and is_new(each, [word], @shown, state, palette) {
          patch.get(each) == some(state.look_up(palette, each))
        } else {
          patch.get(each) == before.get(each)
        }
      }

      if not @shown.has(name) and state.look_up(palette, name) is some(value) {
        patch[name] = value
      }
    }
  }
}

// Returns the patch to send, and counts it as sent.
pub fn Preview.catch_up(edit self, state: State) -> View {
  claim succeeds == state.has_palette(@theme)
  claim if succeeds { (old self).needs(result, state) and @is_current(state) }
  claim @theme == old @theme and every name: Name { @covers(name) == (old self).covers(name) }

  patch = @patch(state)

  // When names come or go, start afresh. That keeps them in order, and forgets those that are gone.
  if not @words.is_empty() and patch.any((name, value) => value is none or @showing(name) is none) {
    @shown = view(state, state.palette(@theme), @words)
    return in_order(patch, @words)
  }

  for name, value in patch {
    invariant every each: Name {
      @shown.get(each)
        == if patch.has(each) and not _rest.has(each) {
          patch.get(each)
        } else {
          (old @shown).get(each)
        }
    }

    @shown[name] = value
  }

  patch
}

// Sorts by the first word that covers each name, and then by its bytes.
fn in_order(patch: View, words: [Word]) -> View {
  claim every name: Name { result.get(name) == patch.get(name) }

  places = patch.map((name, _) => {
    (words.find_where(word => word.covers(name)) else panic("a patch's names are covered"), name)
  })

  Map.of(places.sorted(), ((_, name)) => (name, patch[name]))
}

pub fn Preview.has_news(self, state: State) -> Bool {
  claim result == not (state.has_palette(@theme) and @is_current(state))

  patch = @patch(state) catch _ { return true }  // Its theme is gone.
  not patch.is_empty()
}

pub fn lines(view: View) -> List<Text> {
  view.map((name, value) => "{name} {value?.css() else "unset"}")
}

// **Patches.** A preview that can be patched can also be opened afresh. A client that applies the
// patch to what it was showing has what the fresh one has.
pub proof fn patched_matches_fresh(preview: Preview, words: [Word], state: State, name: Name) {
  require preview.follows(words)

  claim if preview.patch(state) returns patch {
    open(state, preview.theme, words) returns fresh
      and fresh.showing(name) == (patch.get(name) else preview.showing(name))
  }
}

// **Only what was asked for.** Neither the reply nor any patch has a name that no word covers.
pub proof fn sends_only_covered(preview: Preview, words: [Word], state: State, name: Name) {
  require not words.any(word => word.covers(name))

  claim if open(state, preview.theme, words) returns fresh { not fresh.shown.has(name) }
  claim if preview.follows(words) and preview.patch(state) returns patch { not patch.has(name) }
}
