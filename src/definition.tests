fn refusal(text: Str) -> Text? {
  _ = parse(text) catch Refused(refused) { return refused.message }
  none
}

fn mistake(text: Str) -> Text? {
  _ = parse(text) catch Mistake(found) { return "{found.line_number else 0}: {found.message}" }
  none
}

test "a definition has names, meanings and an order" {
  parsed = parse("""
    # Ours.
    statuses: sent failed delivered
    statuses: read  # by the recipient

    delivered supersedes sent failed
    failed supersedes sent
    read supersedes delivered
    read means delivered
    """)
  expect parsed.names.all == ["sent", "failed", "delivered", "read"]
  expect parsed.meanings == [:pending, :failed, :delivered, :delivered]
  expect parsed.name(parsed.order.combine(1, 3)) == "read"
}

test "a stated meaning overrides a name's" {
  expect parse("statuses: failed\nfailed means pending").meaning(0) == :pending
}

test "a byte-order mark and CR LF are ignored" {
  expect parse("\u{feff}statuses: a b\r\na supersedes b\r\n").names.all == ["a", "b"]
}

test "a refusal names the pair" {
  expect refusal("statuses: a b") == "a and b have no single combination: no status covers both"
  expect refusal("statuses: a b x y top\nx supersedes a b\ny supersedes a b\ntop supersedes x y")
    == "a and b have no single combination: x and y cover both, and neither is below the other"
  expect refusal("statuses: a b c\na supersedes b\nb supersedes c\nc supersedes a")
    == "c and a supersede each other"
  expect refusal("statuses: a\na supersedes a") == "a supersedes itself"
}

test "a mistake names its line" {
  expect mistake("# nothing") == "0: no statuses are declared"
  expect mistake("statuses: a a") == "1: the status a is declared twice"
  expect mistake("statuses: a\n\na supersedes b") == "3: the status b hasn't been declared"
  expect mistake("statuses: a\na means lost") == "2: a status means delivered, failed or pending"
  expect mistake("statuses: a\na means failed\na means failed") == "3: a already has a meaning"
  expect mistake("statuses: a\u{1b}") == "1: a word has a control character in it"
  expect mistake("statuses: a\na supersedes")
    == "2: expected `statuses: A B ...`, `A supersedes B ...` or `A means OUTCOME`"
}

test "damaged text is read or rejected, and never causes a panic" (position: u16, byte: u8?) {
  var bytes = copy "statuses: a b c\na supersedes b c\nb supersedes c # x\na means failed\n".bytes
  at = Int(position) % bytes.size
  if byte is some(new) { bytes[at] = new } else { bytes.truncate(at) }
  _ = parse(bytes.utf8_lossy()) catch _ { return }
}
