// What one preview has been sent, and what it has to be sent next. A patch is the difference from
// the current state, and not a replay of edits, so a slow preview skips ahead and needs no queue.
import ./name { Name }
import ./state { State }
import ./value { Value }

// Some names with their values. A name that no token has is none, and may get a value later.
pub type View = Map<Name, Value?>

pub type Preview { pub readonly theme: Name, pub readonly shown: View }

// Fails if there's no such theme, as do the methods.
pub fn open(state: State, theme: Name, names: [Name]) -> Preview {
  palette = state.palette(theme)
  var shown = View()
  for name in names { shown[name] = state.look_up(palette, name) }
  Preview { theme, shown }
}

// Returns the values that have changed since they were last sent.
pub fn Preview.patch(self, state: State) -> View {
  palette = state.palette(@theme)
  var patch = View()
  for name, shown in @shown {
    current = state.look_up(palette, name)
    if current != shown { patch[name] = current }
  }

  patch
}

// Returns the patch to send, and counts it as sent.
pub fn Preview.catch_up(edit self, state: State) -> View {
  patch = @patch(state)
  for name, value in patch { @shown[name] = value }
  patch
}

pub fn Preview.has_news(self, state: State) -> Bool {
  patch = @patch(state) catch _ { return true }  // Its theme is gone.
  not patch.is_empty()
}

pub fn lines(view: View) -> List<Text> {
  view.map((name, value) => "{name} {value?.css() else "unset"}")
}
