// Lets a test speak the protocol to a plain State, with no disk or network.
import ./protocol
import ./queries
import ./reply
import ./state { State }

// Returns the reply, without its last line ending.
pub fn send(edit state: State, line: Str) -> Text {
  answer(edit state, line).strip_suffix("\n") else panic("a reply is whole lines")
}

// As in the server, a refused edit's draft is discarded.
fn answer(edit state: State, line: Str) -> Text {
  var draft = copy state
  text = respond(edit draft, line) catch refusal { return reply.refused(refusal) }
  state = draft
  text
}

fn respond(edit state: State, line: Str) -> Text {
  match protocol.parse(line) {
    :query(query) => queries.run(state, query)
    :watch(_, _) => panic("a preview needs a connection")
    :change(steps) => {
      state.apply(steps)
      reply.ok
    }
  }
}

pub fn state_after(lines: [Str]) -> State {
  var state = State()
  for line in lines { expect send(edit state, line) == "OK" }
  state
}
