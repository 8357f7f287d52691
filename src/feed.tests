import ./job { Job }
import ./report
import ./samples { Few, Sample, Word, receipt }

fn mistake(file: [u8], max_attempts: Number? = none) -> Text? {
  _ = parse(samples.statuses(), file, max_attempts) catch found {
    return "{found.line_number else 0}: {found.message}"
  }

  none
}

test "receipts keep their order, and each has its region" {
  feed = parse(samples.statuses(), "regions: eu us\nus m2 2/2 3 read  # late\neu m1 1/1 1 sent\n")
  expect feed.messages.keys() == ["m2", "m1"]
  expect feed.arrivals == [
    Arrival { region: 1, receipt: receipt(2, 2, 3, :read) },
    Arrival { region: 0, receipt: receipt(1, 1, 1, :sent) },
  ]
}

test "a closing may stand anywhere, be repeated, look like a receipt or have none" {
  feed = parse(
    samples.statuses(),
    "closed: m2 m2 # m3\nregions: eu\neu m2 1/2 1 sent\nclosed: m2 1/2 1 closed:\n",
  )
  expect Job(samples.statuses(), feed).receipts() == [receipt(2, 1, 1, :sent)]
  expect feed.closed_messages().map(message => message.id) == ["m2", "1/2", "1", "closed:"]
  expect feed.closed_messages().has(samples.message(2))
}

data Written { region: Few, message: Few, part: Number, attempt: Number, word: Word }

test "any receipts are read just as they were written" (written: List<Written>) {
  regions: List<Text> = ["eu", "EU", "1"]
  messages = [
    Message { id: "m", parts: 1 },
    Message { id: "M", parts: 12 },
    Message { id: "é#1/2", parts: Int.max_value() },
  ]
  var text = "regions: eu EU\nregions: 1\n", expected = List<Arrival>()
  for line in written {
    message = messages[line.message - 1]
    slot = Slot { message, part: min(line.part, message.parts), attempt: line.attempt }
    region = line.region - 1
    text.add("{regions[region]} {message.id} {slot.part}/{message.parts} ")
    text.add("{slot.attempt} {line.word}\n")
    expected.push(Arrival { region, receipt: Receipt { slot, status: Int(line.word) } })
  }

  feed = parse(samples.statuses(), text)
  expect feed.regions.all == regions and feed.arrivals == expected
  expect Job(samples.statuses(), feed).receipts() == expected.map(arrival => arrival.receipt)
}

// A `regions:` line, some closings, and then receipts for those regions.
data Batch {
  first: Few,
  more: List<Few>,
  closed: List<Few>,
  receipts: List<(u8, Sample)>,
  ending: Few,
}

type Batches = List<Batch> where 1 <= it.size <= 3

fn Batch.regions(self) -> List<Text> { Set.of([@first] + @more).map(number => "r{number}") }

fn Batch.arrivals(self) -> List<(Text, Receipt)> {
  regions = @regions()
  @receipts.map(((pick, sample)) => (regions[Int(pick) % regions.size], sample.receipt()))
}

fn Batch.text(self) -> Text {
  ending = ["\n", "\r\n", " # note\n\n"][@ending - 1]
  var text = "regions: {@regions().join(" ")}{ending}"
  for parts in @closed { text.add("closed: {samples.message(parts).id}{ending}") }
  for (region, sent) in @arrivals() {
    slot = sent.slot
    text.add("{region} {slot.message.id} {slot.part}/{slot.message.parts} ")
    text.add("{slot.attempt} {Word.all[sent.status]}{ending}")
  }

  text
}

fn merge_joined(first: Batches, second: Batches, start: Str) -> Text {
  statuses = samples.statuses()
  batches = first + second
  feed = parse(statuses, start + batches.map(batch => batch.text()).join(""))

  // Each region keeps its first place, and each receipt its region.
  expect feed.regions.all == Set.of(batches.flat_map(batch => batch.regions())).keys()
  expect feed.arrivals.map(arrival => (feed.regions.all[arrival.region], arrival.receipt))
    == batches.flat_map(batch => batch.arrivals())
  expect feed.closed_ids
    == Set.of(batches.flat_map(batch => batch.closed.map(parts => samples.message(parts).id)))

  report.outcomes(Job(statuses, feed)) + report.outcomes(Job(statuses, feed, wants_finality: true))
}

test "any two files merge to the same result, joined in either order" (a: Batches, b: Batches) {
  for start in ["", "\u{feff}"] {
    expect merge_joined(a, b, start) == merge_joined(b, a, start)
  }
}

test "a mistake names its line" {
  expect mistake("") == "0: no regions are declared"
  expect mistake("regions: eu eu\n") == "1: the region eu is declared twice"
  expect mistake("regions: regions:\nregions: m 1/1 1 sent\n")
    == "1: a region can't be called regions:"
  for (line, message) in [
    ("regions: eu us eu", "the region eu is declared twice"),
    ("regions: eu us ap us", "the region us is declared twice"),
    ("regions: eu regions:", "a region can't be called regions:"),
    ("regions: eu closed:", "a region can't be called closed:"),
    ("closed: # m", "expected a message after `closed:`"),
    ("us m 1/2 1 sent", "the region us hasn't been declared"),
    ("eu m 1/2 1 lost", "the status lost hasn't been declared"),
    ("eu m 1 1 sent", "expected PART/PARTS, such as 1/3"),
    ("eu m 0/2 1 sent", "the part has to be a whole number, from 1 up"),
    (
      "eu m 1/99999999999999999999 1 sent",
      "the number of parts has to be a whole number, from 1 up",
    ),
    ("eu m 1/2 -1 sent", "the attempt has to be a whole number, from 1 up"),
    ("eu m 3/2 1 sent", "there's no part 3 in a message of 2"),
    ("eu m 1/1 1 delivered", "an earlier line gives m 2 parts"),
    ("eu m 1/3 1 delivered", "an earlier line gives m 2 parts"),
    (
      "eu m 1/2 sent",
      "expected `regions: A B ...`, `closed: MESSAGE ...` or `REGION MESSAGE PART/PARTS ATTEMPT STATUS`",
    ),
  ] {
    expect mistake("regions: eu\neu m 1/2 1 sent\n{line}\n") == "3: {message}"
  }
}

// A form is a keyword and a list, or else a fixed number of words.
fn has_form(words: [Str], form: Str) -> Bool {
  shown = form.words().list()
  if shown.last() == "..." { words[0] == shown[0] } else { words.size == shown.size }
}

test "the hint shows the form of every good line, and is given for a line of any other form" {
  hint = mistake("regions: eu\nnonsense\n") else panic("that's a mistake")
  forms = hint.split('`').list().chunks(2).filter_map(pair => pair.get(1))
  first = each("regions:", "closed:", "eu", "regions", "closed", "closed:a", "Closed:")
  words = [first, "m", "1/2", "1", "sent", "more"][..each(1..=6)]
  found = mistake("regions: eu\n{words.join(" ")}\n")
  expect forms.any(form => has_form(words, form)) or found == hint
}

const cut_short = "the last line has no line ending, so the file may be cut short"

test "a cut takes the place of any mistake on its own line, but not of an earlier one" {
  for last in ["us m 1/1 1 sent", "regions: us us", "# a\rb", "\u{1b}", " ", "\r", "\u{feff}"] {
    expect mistake("regions: eu\n{last}") == "2: {cut_short}"
    expect mistake("regions: eu eu\n{last}") == "1: the region eu is declared twice"
  }

  expect mistake("# no regions") == "1: {cut_short}"
}

test "an unusual space comes after a cut, a stray break or a control character, and before the rest" {
  unusual = "a word has an unusual space in it: U+3000"
  for (rest, message) in [
    ("closed: a\u{3000}", cut_short),
    ("closed: a\u{3000} # b\rc\n", "a line has to end with LF or CR LF"),
    ("closed: a\u{3000} b\u{1b}\n", "a word has a control character in it"),
    ("closed: a\u{3000}\u{a0} # \u{1b}\n\u{1b}\n", unusual),
    ("regions: us us ap\u{3000}\n", unusual),
    ("us m 3/2 4 sent\u{3000}\n", unusual),
    ("nonsense \u{3000}\n", unusual),
  ] {
    expect mistake("regions: eu\n{rest}", max_attempts: 3) == "2: {message}"
  }
}

test "an attempt above the limit is a mistake, but any other on its line comes first" {
  for (rest, message) in [
    ("eu m 1/2 4 sent\nnonsense\n", "attempt 4 is beyond the limit of 3"),
    ("us m 1/2 4 sent\n", "the region us hasn't been declared"),
    ("eu m 3/2 4 sent\n", "there's no part 3 in a message of 2"),
    ("eu m 1/2 4 lost\n", "the status lost hasn't been declared"),
    ("eu m 1/3 4 sent\n", "an earlier line gives m 2 parts"),
    ("eu m 1/2 4 sent", cut_short),
  ] {
    expect mistake("regions: eu\neu m 1/2 3 sent\n{rest}", max_attempts: 3) == "3: {message}"
  }
}

test "a limit refuses just the files that go beyond it, and the rest are read as without it" (
  batch: Batch,
  limit: Few,
) {
  statuses = samples.statuses()
  file = batch.text()
  if batch.receipts.any(((_, sample)) => sample.attempt > limit) {
    expect mistake(file, limit) is some(found) and found.ends_with("beyond the limit of {limit}")
  } else {
    expect parse(statuses, file, limit) == Feed { ..parse(statuses, file), max_attempts: limit }
  }
}

test "bytes that aren't UTF-8 are a cut on the last line, and their own mistake before it" {
  expect mistake(concat(["regions: eu\n# ", [0xff]])) == "2: {cut_short}"
  expect mistake(concat(["regions: eu # ", [0xff], each("\n", "\neu")])) == "0: it isn't UTF-8 text"
}

test "a file that's just a byte-order mark is empty, and one that's part of it is cut" {
  expect mistake("\u{feff}") == "0: no regions are declared"
  expect mistake("\u{feff}".bytes[..each(1, 2)]) == "1: {cut_short}"
}

test "damaged text is read or rejected, and never causes a panic" (position: u16, byte: u8?) {
  var bytes = copy "regions: a b\na m 1/2 1 sent # x\nb m 2/2 10 read\nclosed: m\n".bytes
  at = Int(position) % bytes.size
  if byte is some(new) { bytes[at] = new } else { bytes.truncate(at) }
  _ = mistake(bytes)
  _ = mistake(bytes.utf8_lossy())
}
