// A client may pause in any listing that began with under an eighth of the memory in use, whatever
// the others do before or after.
import random
import tasks
import server/listener { Connection }
import ./client { apply, ask, expect_bytes, expect_text, read_message }
import ./largest_site { name }
import ./server { with_clients, with_crowd, with_editor }

const pause = 12s  // This is longer than a client has when memory is short.
const requests: List<Text> = ["SHOW base", "CLASHES both", "PAIRS", "FORMER"]

// Each of those listings comes to between 0.6 and 1.3 MB.
fn fill_the_listings(edit editor: Connection) {
  (paper, ink, left, right) = (name(0), name(1), name(2), name(3))
  ask(edit editor, "COLOR {paper} #fff; COLOR {ink} #000", "OK")
  ask(edit editor, "THEME {left} base; THEME {right} base; THEME both {left} {right}", "OK")
  apply(edit editor, List.filled_by(4_998, i => i + 2).flat_map(i => [
    "COLOR {name(i + 10_000)} {ink}",
    "RENAME {name(i + 10_000)} {name(i + 20_000)}",
    "RENAME {name(i + 20_000)} {name(i)}",
    "PAIR {name(i)} {paper}",
    "SET {left} {name(i)} #111",
    "SET {right} {name(i)} #222",
  ]))
}

// Each reader begins some listing, and pauses somewhere in it. The latecomers then fill the memory.
fn pause_in_a_crowd(edit readers: [Connection], edit latecomers: [Connection]) {
  replies = requests.map(request => {
    readers[0].send("{request}\n")
    read_message(edit readers[0]).into_bytes()
  })

  var rng = random.new(readers.size), unread = List<List<u8>>()
  for edit reader in readers {
    choice = rng.below(requests.size)
    read_size = 1 + rng.below(replies[choice].size / 2)
    reader.send("{requests[choice]}\n")
    expect_bytes(edit reader, replies[choice][..read_size])
    unread.push(replies[choice][read_size..])
  }

  for edit client in latecomers { client.send("{requests[rng.below(requests.size)]}\n") }
  _ = tasks.sleep(pause)
  for i, edit reader in readers {
    expect_bytes(edit reader, unread[i])
    ask(edit reader, "ORDER base", "OK 1")
  }
}

// The reader asks while previews are using the memory, but they've gone by the time of its turn.
fn pause_after_waiting(edit reader: Connection, edit ahead: [Connection]) {
  reader.send("PAIRS\n")
  reply = read_message(edit reader)
  with_clients(40, previews => {
    for edit preview in previews { ask(edit preview, "WATCH base *", "OK 14996") }
    for edit client in ahead { client.send("PAIRS\n") }
    _ = tasks.sleep(200ms)
    reader.send("PAIRS\n")
    _ = tasks.sleep(200ms)
  })

  _ = tasks.sleep(pause)
  expect_text(edit reader, reply)
}

fn main() {
  with_editor("256M", editor => fill_the_listings(edit editor))
  with_crowd("256M", 120, clients => pause_in_a_crowd(edit clients[..14], edit clients[14..]))
  with_crowd("1G", 300, clients => pause_in_a_crowd(edit clients[..90], edit clients[90..]))
  with_crowd("256M", 21, clients => { pause_after_waiting(edit clients[0], edit clients[1..]) })
}
