// What one preview has been sent, and what it has to be sent next. A patch is the difference from
// the current state, and not a replay of edits, so a slow preview skips ahead and needs no queue.
import ./name { Name }
import ./state { State }
import ./value { Value }

// Some names with their values. A name that no token has is none, and may get a value later.
pub type View = Map<Name, Value?>

pub type Preview { pub readonly theme: Name, pub readonly shown: View }

pub spec fn Preview.is_current(self, state: State) -> Bool {
  every name, value in @shown { value == state.resolved(@theme, name) }
}

// The patch has each name that this preview uses and whose value has changed, and nothing else.
pub spec fn Preview.needs(self, patch: View, state: State) -> Bool {
  every name: Name {
    if @shown.get(name) is some(shown) and shown != state.resolved(@theme, name) {
      patch.get(name) == some(state.resolved(@theme, name))
    } else {
      not patch.has(name)
    }
  }
}

// Fails if there's no such theme, as do the methods.
pub fn open(state: State, theme: Name, names: [Name]) -> Preview {
  claim succeeds == state.has_palette(theme)
  claim if succeeds { result.theme == theme and result.is_current(state) }
  claim if succeeds {
    every name: Name { result.shown.has(name) == names.has(name) }
  }

  palette = state.palette(theme)
  var shown = View()
  for name in names { shown[name] = state.look_up(palette, name) }
  Preview { theme, shown }
}

// Returns the values that have changed since they were last sent.
fn Preview.patch(self, state: State) -> View {
  claim succeeds == state.has_palette(@theme)
  claim if succeeds { @needs(result, state) }

  palette = state.palette(@theme)
  var patch = View()
  for name, shown in @shown {
    current = state.look_up(palette, name)
    if current != shown { patch[name] = current }
  }

  patch
}

// Returns the patch to send, and counts it as sent.
pub fn Preview.catch_up(edit self, state: State) -> View {
  claim succeeds == state.has_palette(@theme)
  claim if succeeds { (old self).needs(result, state) and @is_current(state) }
  claim @theme == old @theme and every name: Name { @shown.has(name) == (old @shown).has(name) }

  patch = @patch(state)
  for name, value in patch {
    invariant every each: Name {
      @shown.get(each)
        == if patch.has(each) and not _rest.has(each) {
          patch.get(each)
        } else {
          (old @shown).get(each)
        }
    }

    @shown[name] = value
  }

  patch
}

pub fn Preview.has_news(self, state: State) -> Bool {
  claim result == not (state.has_palette(@theme) and @is_current(state))

  patch = @patch(state) catch _ { return true }  // Its theme is gone.
  not patch.is_empty()
}

pub fn lines(view: View) -> List<Text> {
  view.map((name, value) => "{name} {value?.css() else "unset"}")
}

// **Patches.** A client that applies a patch to what it was showing has what a fresh preview has.
pub proof fn patched_matches_fresh(preview: Preview, state: State, name: Name) {
  claim if preview.patch(state) returns patch
      and open(state, preview.theme, preview.shown.keys()) returns fresh {
    fresh.shown.get(name) == if patch.has(name) { patch.get(name) } else { preview.shown.get(name) }
  }
}
