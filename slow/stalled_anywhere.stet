// Has most of a full house stop reading at each kind of large reply, and then at a mix of them.
import random
import server/listener { Connection }
import ../test/client { read_message }
import ../test/full_house { expect_patches, save_largest_site, with_full_house }
import ../test/largest_site { chain, theme_of }

const reader_count = 20

// Each covers the whole chain, in the order of its patches.
const word_lists: List<Text> = [
  "{chain.join(" ")} paper",
  "{chain.join(" ")} p*",
  "{chain.join(" ")} *",
]

// The first leaves only patches to read. The last is refused with a cycle of the whole chain.
const requests: List<Text> = [
  "",
  "WATCH t99 *",
  "WATCH t99 {word_lists[1]}",
  "SHOW t99",
  "PAIRS",
  "SET base {chain[0]} {chain[chain.size - 1]}",
]

fn expect_listing(edit client: Connection, request: Str) {
  client.send("{request}\n")
  reply = read_message(edit client)
  if not reply.starts_with("OK 5000\n") { panic("expected a listing, but got {reply.cut('\n').0}") }
}

fn stall_on(edit editor: Connection, edit clients: [Connection], choices: [Text]) {
  var rng = random.new(1)
  for i, edit client in clients {
    expect_listing(edit client, "WATCH {theme_of(i)} {word_lists[rng.below(word_lists.size)]}")
  }

  // The system's buffers may take the whole of one reply, but not of two.
  for edit client in clients[reader_count..] {
    client.send("{choices[rng.below(choices.size)]}\n".repeat(2))
  }

  expect_patches(edit editor, edit clients[..reader_count], 3)
  expect_listing(edit clients[0], "WATCH t99 *")

  // A listing has to wait for the stalled ones ahead of it, which are dropped at two a second.
  clients[0].idle_timeout = 5m
  if choices.size > 1 { expect_listing(edit clients[0], "SHOW t99") }
}

fn main() {
  save_largest_site()
  for choices in requests.map(request => copy [request][..]) + [requests] {
    Log.line("stalling on {choices.map(request => request.first_bytes(12))}")
    with_full_house((editor, clients) => stall_on(edit editor, edit clients, choices))
  }
}
