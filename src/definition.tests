import ./sketches { ModelStatus, Sketch }

fn refusal(text: Str) -> Text? {
  _ = parse(text) catch Refused(refused) { return refused.message }
  none
}

fn mistake(text: Str) -> Text? {
  _ = parse(text) catch Mistake(found) { return "{found.line_number else 0}: {found.message}" }
  none
}

test "a definition has names, meanings and an order" {
  parsed = parse("""
    # Ours.
    statuses: sent failed delivered
    statuses: read  # by the recipient

    delivered supersedes sent failed
    failed supersedes sent
    read supersedes delivered
    read means delivered
    """)
  expect parsed.names.all == ["sent", "failed", "delivered", "read"]
  expect parsed.meanings == [:pending, :failed, :delivered, :delivered]
  expect parsed.name(parsed.order.combine(1, 3)) == "read"
}

test "a stated meaning overrides a name's" {
  expect parse("statuses: failed\nfailed means pending").meaning(0) == :pending
}

test "a byte-order mark and CR LF are ignored" {
  expect parse("\u{feff}statuses: a b\r\na supersedes b\r\n").names.all == ["a", "b"]
}

test "a refusal names the pair" {
  expect refusal("statuses: a b") == "a and b have no single combination: no status covers both"
  expect refusal("statuses: a b x y top\nx supersedes a b\ny supersedes a b\ntop supersedes x y")
    == "a and b have no single combination: x and y cover both, and neither is below the other"
  expect refusal("statuses: a b c\na supersedes b\nb supersedes c\nc supersedes a")
    == "c and a supersede each other"
  expect refusal("statuses: a\na supersedes a") == "a supersedes itself"
}

test "a mistake names its line" {
  expect mistake("# nothing") == "0: no statuses are declared"
  expect mistake("statuses: statuses:\nstatuses: means failed")
    == "1: a status can't be called statuses:"
  expect mistake("statuses: a a") == "1: the status a is declared twice"
  expect mistake("statuses: a\nstatuses: a") == "2: the status a is declared twice"
  expect mistake("statuses: a\n\na supersedes b") == "3: the status b hasn't been declared"
  expect mistake("statuses: a\na means lost") == "2: a status means delivered, failed or pending"
  expect mistake("statuses: a\na means failed\na means failed") == "3: a already has a meaning"
  expect mistake("statuses: a\u{1b}") == "1: a word has a control character in it"
  expect mistake("statuses: a\na supersedes")
    == "2: expected `statuses: A B ...`, `A supersedes B ...` or `A means OUTCOME`"
}

test "damaged text is read or rejected, and never causes a panic" (position: u16, byte: u8?) {
  var bytes = copy "statuses: a b c\na supersedes b c\nb supersedes c # x\na means failed\n".bytes
  at = Int(position) % bytes.size
  if byte is some(new) { bytes[at] = new } else { bytes.truncate(at) }
  _ = parse(bytes.utf8_lossy()) catch _ { return }
}

test "a definition has just the names, steps and meanings that were written" (sketch: Sketch) {
  model = sketch.usable()
  parsed = parse(model.text)
  expect parsed.names.all == model.statuses.map(status => status.name)
  for a, first in model.statuses {
    expect parsed.meaning(a) == first.meaning()
    for meaning in Outcome.all {
      expect parsed.means(a, meaning) == (meaning == first.meaning())
    }

    for b, second in model.statuses {
      expect parsed.order.covers(a, b) == first.covers(second)
      expect parsed.order.combine(a, b) == model.combine(a, b)
    }
  }
}

// The ways to word a refusal of the first bad pair. Any two of its lowest covers are true rivals.
fn model_refusals(statuses: [ModelStatus]) -> List<Text> {
  for at, a in statuses {
    for b in statuses[at + 1..] {
      over = statuses.filter(status => status.covers(a) and status.covers(b))
      lowest = over.filter(status => not over.any(other => status.supersedes(other)))
      if lowest.size == 1 { continue }
      start = "{a.name} and {b.name} have no single combination"
      if lowest.is_empty() { return ["{start}: no status covers both"] }
      return lowest.flat_map(one => lowest.filter(other => other != one).map(other => {
        "{start}: {one.name} and {other.name} cover both, and neither is below the other"
      }))
    }
  }

  []
}

fn expect_true_refusal(sketch: Sketch) -> ignorable Text? {
  model = sketch.unchecked()
  allowed = model_refusals(model.statuses)
  given = refusal(model.text)
  expect if given is some(message) { allowed.has(message) } else { allowed.is_empty() }
  given
}

test "a refusal names the first bad pair, and a true reason" (sketch: Sketch) {
  expect_true_refusal(sketch)
}

test "rivals are named, however the definition is written" (seed: Int) {
  given =
    expect_true_refusal(Sketch { first: 0b0001, more: [0b0010, 0b0111, 0b1011, 0b1111], seed })
  expect given is some(message) and message.ends_with("neither is below the other")
}

test "a step that closes a circle is refused by its own names" (sketch: Sketch, pick: u8) {
  model = sketch.usable()
  high = model.statuses[Int(pick) % model.statuses.size]
  for low in model.statuses.filter(low => high.supersedes(low)) {
    expect refusal("{model.text}\n{low.name} supersedes {high.name}")
      == "{low.name} and {high.name} supersede each other"
  }

  expect refusal("{model.text}\n{high.name} supersedes {high.name}")
    == "{high.name} supersedes itself"
}
