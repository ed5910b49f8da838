// Lets a test speak the protocol to a plain State, with no disk or network.
import ./protocol
import ./queries
import ./state { State }

// Returns the reply. As in the server, a refused edit's draft is discarded.
pub fn send(edit state: State, line: Str) -> Text {
  var draft = copy state
  reply = respond(edit draft, line) catch refusal { return refusal.line() }
  state = draft
  reply
}

fn respond(edit state: State, line: Str) -> Text {
  match protocol.parse(line) {
    :query(query) => queries.run(state, query)
    :watch(_, _) => panic("a preview needs a connection")
    :change(steps) => {
      state.apply(steps)
      "OK"
    }
  }
}

pub fn state_after(lines: [Str]) -> State {
  var state = State()
  for line in lines { expect send(edit state, line) == "OK" }
  state
}
