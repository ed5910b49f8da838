// Requests that are sent without waiting for replies.
import sim
import server/scenarios { set_disk_fault, wait, write_bytes }
import ./helpers { receive, restart, send, Stop, with_site }

with scenarios

// Sends edits that set `gap` to 1px, 2px and so on up to 5px, to a disk that takes 2 s for each.
fn send_five_edits(connection: Str) {
  set_disk_fault(:slow(2s))
  lines = List.filled_by(5, i => "SET base gap {i + 1}px\n")
  expect write_bytes(connection, lines.join(""), 100ms).bytes() == ""
}

test "an edit is confirmed once it's saved, though others are waiting behind it" {
  with_site(() => {
    send_five_edits("ann")
    wait(5s)
    expect send("bo", "WATCH base gap") == "OK 1\ngap 2px"
    expect write_bytes("ann", "", 100ms).bytes() == "OK\nOK\n"
  })
}

// A close looks like a client that has only finished sending, until a reply to it has bounced.
test "when a connection drops, the edit that's being saved and the next are made, and no more" {
  with_site(() => {
    send_five_edits("ann")
    scenarios.close("ann")
    wait(5s)
    expect send("bo", "WATCH base gap") == "OK 1\ngap 2px"

    expect send("ann", "SET base gap 99px") == "OK"
    wait(1m)
    expect receive("bo") == "PATCH 1\ngap 99px"
  })
}

// Draws a few requests of every kind. Each edit that's accepted gives `gap` a new size.
fn random_requests() -> List<Text> {
  List.filled_by(2 + Sim.below(6), i => {
    edit_line = "SET base gap {10 + i}px"
    sim.one_of([edit_line, edit_line, "SET base gap gap", "PAIRS", "WATCH base gap", "SIZE"])
  })
}

fn count_replies(received: Str) -> Size {
  received.lines().count(line => line.starts_with("OK") or line.starts_with("ERR"))
}

// The sizes that these requests give `gap`, in order.
fn gaps_set_by(requests: [Text]) -> List<Text> {
  requests.filter(line => line.ends_with("px")).map(line => line.trim_prefix("SET base gap "))
}

test "a crash leaves one edit in doubt at most, and a dropped connection two" (_seed: u64) {
  with_site(() => {
    requests = random_requests()
    set_disk_fault(:slow(2s), optional: true)
    first = write_bytes("ann", "{requests.join("\n")}\n", 100ms).bytes()
    wait(2s * Sim.below(4) + 1s)
    answered = count_replies((first + write_bytes("ann", "", 100ms).bytes()).utf8_lossy())

    set_disk_fault(:ok)
    crash = sim.one_of<Stop?>([none, none, :kill, :power_loss])
    if crash is some(stop) { restart(stop) } else { scenarios.close("ann") }
    wait(1m)

    confirmed = gaps_set_by(requests[..answered]).last() else "8px"
    in_doubt = gaps_set_by(requests[answered..]).first_items(if crash is none { 2 } else { 1 })
    gap = send("bo", "WATCH base gap").trim_prefix("OK 1\ngap ")
    expect gap == confirmed or in_doubt.has(gap)
  })
}
