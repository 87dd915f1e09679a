import ./old_writer { Damaged, OldWriter }

fn sample() -> Ticket {
  Ticket {
    cut: "C1042",
    style: "OXFORD",
    bundle: 1,
    size: "M",
    stack: 1,
    part: 1,
    part_name: "FRONT",
    roll: "R-101",
    shade: "A",
    first_layer: 1,
    last_layer: 12,
    note: "",
  }
}

test "a ticket has the old layout" {
  expect sample().printed() == """
    +--------------------------------------------+
    | CUT    C1042         STYLE OXFORD          |
    | BUNDLE 00001         SIZE  M               |
    | STACK  01            PART  01 FRONT        |
    | ROLL   R-101         SHADE A               |
    | LAYERS 001-012       QTY   012             |
    | NOTE                                       |
    +--------------------------------- CHECK 45 -+

    """
}

test "the old parser reads back any tickets" (tickets: List<Ticket>) {
  expect OldWriter.parse(tickets.map(each => each.printed()).join("")) == tickets
}

test "the old parser reads back full fields that look like the layout" {
  name = `| a  b %s \|`
  full = Ticket {
    cut: name,
    style: name,
    bundle: 99_999,
    size: name,
    stack: 99,
    part: 99,
    part_name: name,
    roll: name,
    shade: name,
    first_layer: 1,
    last_layer: 999,
    note: "|".repeat(35),
  }

  expect OldWriter.parse(full.printed()) == [full]
}

test "the old parser refuses a ticket with any byte changed" (position: u16, byte: u8) {
  var text = sample().printed().into_bytes()
  at = Int(position) % text.size
  if text[at] == byte { return }
  text[at] = byte
  expect OldWriter.parse(text) fails Damaged { .. }
}

test "a name that wouldn't read back is refused" {
  expect Name.of(each("", " A", "A ", "A\nB", "é", "THIRTEEN-LONG")) is none
}
