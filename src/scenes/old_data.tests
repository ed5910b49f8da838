// Opens a data folder that an older server wrote.
import server/scenarios { checkpoint, send_sigterm, set_disk_fault, start }
import ./helpers { restart, send, Stop, with_server }

with scenarios

// The last server whose themes had just one parent wrote this folder, and gave these answers. Only
// state.room is left out, which is spare space.
const one_parent_data = embed "../../test/one-parent-data/"

const one_parent_answers: List<(Text, Text)> = [
  ("THEMES", "OK 5\nbase\nsports base\ndark base\nlive sports\nderby live"),
  (
    "SHOW derby",
    "OK 3\ngap 12px sports 12px\npaper #ffffff base #ffffff\ntext #002200 live #002200",
  ),
  ("SHOW dark", "OK 3\ngap 8px base 8px\npaper #222222 dark #222222\ntext #eeeeee dark #eeeeee"),
  ("PAIRS", "OK 1\ntext paper 7.00"),
  ("FORMER", "OK 1\nink text"),
]

fn install_one_parent_data() {
  send_sigterm()
  for (name, contents) in one_parent_data { scenarios.write_file("data/{name}", contents) }
}

test "a data folder from when a theme had one parent opens with every answer unchanged" {
  with_server(() => {
    install_one_parent_data()
    start([])
    for (line, reply) in one_parent_answers { expect send("before", line) == reply }

    restart(each(Stop.all))
    for (line, reply) in one_parent_answers { expect send("after", line) == reply }
  })
}

// The store has to record the new types before it starts.
test "that folder isn't opened on a full disk, and has lost nothing once there's room" {
  with_server(() => {
    install_one_parent_data()
    set_disk_fault(:full)
    since = checkpoint()
    start([])
    expect since.exit_codes() == [1]

    set_disk_fault(:ok)
    start([])
    for (line, reply) in one_parent_answers { expect send("ann", line) == reply }
  })
}

test "themes from that folder can be given several parents, which survive a restart" {
  with_server(() => {
    install_one_parent_data()
    start([])
    expect send("before", "PARENTS derby dark live") == "OK"

    restart(each(Stop.all))
    expect send("after", "THEMES").ends_with("\nlive sports\nderby dark live")
    expect send("after", "WATCH derby ink gap") == "OK 2\nink #eeeeee\ngap 12px"
  })
}
