// Reads listings slowly, beside clients that have stopped, while the server has memory to spare.
import tasks
import server/listener { Connection }
import ./client { apply, ask, expect_bytes, expect_line, expect_text, listing }
import ./server { with_client, with_crowd, with_editor }

const parts = List.filled_by(4_998, i => "component.article-card.part{i + 1}.border-color.hover")
const blend = "blend(palette.brand.primary, palette.surface.default, 50%)"

fn add_card_colors(edit editor: Connection) {
  ask(edit editor, "COLOR palette.brand.primary #036; COLOR palette.surface.default #fff", "OK")
  apply(edit editor, parts.map(name => "COLOR {name} {blend}"))
}

fn shown() -> Text {
  var lines = parts.sorted().map(name => "{name} #8099b3 base {blend}")
  lines.push("palette.brand.primary #003366 base #003366")
  lines.push("palette.surface.default #ffffff base #ffffff")
  listing("OK", lines)
}

fn expect_open(edit client: Connection) {
  ask(edit client, "ORDER base", "OK 1")
  expect_line(edit client, "base")
}

fn read_steadily(edit reader: Connection) {
  reply = shown().into_bytes()
  reader.send("SHOW base\n")
  for piece in reply[..120_000].chunks(2_000) {
    expect_bytes(edit reader, piece)
    _ = tasks.sleep(100ms)
  }

  expect_bytes(edit reader, reply[120_000..])
  expect_open(edit reader)
}

fn read_late(edit reader: Connection) {
  reader.send("SHOW base\n")
  _ = tasks.sleep(5s)
  expect_text(edit reader, shown())
  expect_open(edit reader)
}

fn stall(edit clients: [Connection]) {
  for edit client in clients { client.send("SHOW base\n") }
  _ = tasks.sleep(1s)
}

fn main() {
  with_editor("256M", editor => add_card_colors(edit editor))
  with_crowd("256M", 1, crowd => {
    stall(edit crowd)
    with_client(reader => read_steadily(edit reader))
  })

  with_crowd("1G", 30, crowd => {
    stall(edit crowd)
    with_client(reader => read_steadily(edit reader))
    with_client(reader => read_late(edit reader))
  })
}
