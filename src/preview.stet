// What one preview has been sent, and what it has to be sent next. A patch is the difference from
// the current state, and not a replay of edits, so a slow preview skips ahead and needs no queue.
import ./name { Name }
import ./palette { Palette }
import ./protocol { Word }
import ./state { State }
import ./value { Value }

// Some names with their values. A name that no token has is none, and may get a value later.
pub type View = Map<Name, Value?>

pub type Preview { pub readonly theme: Name, pub readonly shown: View }

pub spec fn Preview.is_current(self, state: State) -> Bool {
  every name, value in @shown { value == state.resolved(@theme, name) }
}

// The patch has each name that this preview uses and whose value has changed, and nothing else.
pub spec fn Preview.needs(self, patch: View, state: State) -> Bool {
  every name: Name {
    if @shown.get(name) is some(shown) and shown != state.resolved(@theme, name) {
      patch.get(name) == some(state.resolved(@theme, name))
    } else {
      not patch.has(name)
    }
  }
}

// A plain name always has a line in a fresh preview. One that a pattern covers has to exist.
pub spec fn is_listed(name: Name, words: [Word], state: State) -> Bool {
  words.has(:name(name))
    or (state.sheet.ids.row(name) is not none and words.any(word => word.covers(name)))
}

// Fails if there's no such theme, as do the methods, or if the words come to too many names.
pub fn open(state: State, theme: Name, words: [Word]) -> Preview {
  claim if succeeds { state.has_palette(theme) }
  claim if state.has_palette(theme) and words.all(word => word is :name(_)) { succeeds }
  claim if succeeds { result.theme == theme and result.is_current(state) }
  claim if succeeds {
    every name: Name { result.shown.has(name) == is_listed(name, words, state) }
  }

  palette = state.palette(theme)
  if words.all(word => word is :name(_)) {
    return Preview { theme, shown: view(state, palette, words) }
  }

  distinct = Set.of(words).keys()  // A repeated pattern would look through its names again.
  shown = view(state, palette, distinct)
  if shown.size > protocol.max_watched { fail protocol.too_many_watched() }
  Preview { theme, shown }
}

// A name that's covered twice keeps its first place.
fn view(state: State, palette: Palette, words: [Word]) -> View {
  var shown = View()
  for word in words {
    match word {
      :name(name) => shown[name] = state.look_up(palette, name)
      :pattern(prefix) => for name in state.sheet.names_beginning(prefix) {
        shown[name] = state.look_up(palette, name)
      }
    }
  }

  shown
}

// Returns the values that have changed since they were last sent.
fn Preview.patch(self, state: State) -> View {
  claim succeeds == state.has_palette(@theme)
  claim if succeeds { @needs(result, state) }

  palette = state.palette(@theme)
  var patch = View()
  for name, shown in @shown {
    current = state.look_up(palette, name)
    if current != shown { patch[name] = current }
  }

  patch
}

// Returns the patch to send, and counts it as sent.
pub fn Preview.catch_up(edit self, state: State) -> View {
  claim succeeds == state.has_palette(@theme)
  claim if succeeds { (old self).needs(result, state) and @is_current(state) }
  claim @theme == old @theme and every name: Name { @shown.has(name) == (old @shown).has(name) }

  patch = @patch(state)
  for name, value in patch {
    invariant every each: Name {
      @shown.get(each)
        == if patch.has(each) and not _rest.has(each) {
          patch.get(each)
        } else {
          (old @shown).get(each)
        }
    }

    @shown[name] = value
  }

  patch
}

pub fn Preview.has_news(self, state: State) -> Bool {
  claim result == not (state.has_palette(@theme) and @is_current(state))

  patch = @patch(state) catch _ { return true }  // Its theme is gone.
  not patch.is_empty()
}

pub fn lines(view: View) -> List<Text> {
  view.map((name, value) => "{name} {value?.css() else "unset"}")
}

// **Patches.** A client that applies a patch to what it was showing has what a fresh preview has.
pub proof fn patched_matches_fresh(preview: Preview, state: State, name: Name) {
  claim if preview.patch(state) returns patch
      and open(
        state,
        preview.theme,
        preview.shown.keys().map(each => Word.name(each)),
      ) returns fresh {
    fresh.shown.get(name) == if patch.has(name) { patch.get(name) } else { preview.shown.get(name) }
  }
}
