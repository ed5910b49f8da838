// Several clients act at once. Each test runs many times, with their tasks in different orders.
import tasks
import server/scenarios
import ./helpers { patched, receive, send, with_server, with_site }

with scenarios

test "when two editors add the same name at once, only one succeeds" {
  with_server(() => {
    replies = simulate(only: [], () => tasks.map(["ann", "bo"], who => send(who, "SIZE gap 8px")))
    expect replies.sorted() == ["ERR exists gap is taken", "OK"]
  })
}

test "when two editors make two themes each other's parent at once, only one succeeds" {
  with_server(() => {
    expect send("ann", "THEME sports base; THEME dark base") == "OK"
    edits = [("ann", "PARENTS sports dark"), ("bo", "PARENTS dark sports")]
    replies = simulate(only: [], () => tasks.map(edits, ((who, line)) => send(who, line)))

    (loser, themes) = if replies[0] == "OK" {
      ("dark", "sports dark\ndark base")
    } else {
      ("sports", "sports base\ndark sports")
    }

    expect replies.sorted() == ["ERR cycle {loser}: it would descend from itself", "OK"]
    expect send("cy", "THEMES") == "OK 3\nbase\n{themes}"
  })
}

test "when two edits are each readable but clash together, only one is accepted" {
  with_server(() => {
    for line in ["COLOR ink #000", "COLOR paper #fff", "PAIR ink paper"] {
      expect send("ann", line) == "OK"
    }

    edits = [("ann", "SET base ink #666"), ("bo", "SET base paper #999")]
    replies = simulate(only: [], () => tasks.map(edits, ((who, line)) => send(who, line)))
    expect replies.sorted()
      == ["ERR contrast base: ink #666666 on paper #999999 is 2.01, and needs 4.50", "OK"]
  })
}

test "a preview that opens while two people edit ends up matching a fresh one" {
  with_site(() => {
    watch = "WATCH sports ink muted gap"
    requests = [
      ("sports", watch),
      ("ann", "SET base ink #111; SET base gap 1px\nSET base gap 8px"),
      ("bo", "SET sports ink #222\nSET base paper #eee"),
    ]
    replies = simulate(only: [], () => tasks.map(requests, ((who, lines)) => send(who, lines)))

    fresh = send("fresh", watch)
    expect fresh == "OK 3\nink #222222\nmuted #747474\ngap 8px"
    expect patched("{replies[0]}\n{receive("sports")}") == patched(fresh)
  })
}

test "a pattern that opens while two people add and remove names ends up matching a fresh one" {
  with_site(() => {
    requests = [
      ("sports", "WATCH sports m* s*"),
      ("ann", "SIZE s1 gap\nREMOVE muted\nSET base gap 1px"),
      ("bo", "SIZE s2 2px\nRENAME s2 s3\nFORGET s2"),
    ]
    replies = simulate(only: [], () => tasks.map(requests, ((who, lines)) => send(who, lines)))

    fresh = send("fresh", requests[0].1)
    expect fresh == "OK 2\ns1 1px\ns3 2px"
    shown = patched("{replies[0]}\n{receive("sports")}")
    expect shown.filter((_, value) => value != "unset") == patched(fresh)
  })
}
