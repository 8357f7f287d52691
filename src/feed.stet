// Reads the receipts file: the regions, the receipts that carriers send to each, in order, and the
// messages that are closed.
import ./definition { Definition }
import ./ledger { Message, Number, Receipt, Slot }
import ./lines { Line, Mistake, Names }

// A region is its position in the file's list.
pub type RegionId = Size

pub data Arrival { region: RegionId, receipt: Receipt }

pub data Feed {
  regions: Names,
  messages: Map<Text, Message> = Map(),  // by id, in the order of first mention
  arrivals: List<Arrival> = [],
  closed_ids: Set<Text> = Set(),  // the ids that have no receipts beyond these
  max_attempts: Number? = none,   // no receipt, here or to come, is for an attempt above this
}

// An id with no receipt is given one part. It's pending however many it really has.
pub fn Feed.closed_messages(self) -> Set<Message> {
  claim every message: Message {
    result.has(message)
      == (@closed_ids.has(message.id)
        and message.parts == (@messages.get(message.id)?.parts else 1))
  }

  Set.of(@closed_ids.map(id => Message { id, parts: @messages.get(id)?.parts else 1 }))
}

pub fn number_of(word: Str) -> Number? { Number.of(try word.parse_digits(10)) }

fn parse_number(line: Line, word: Str, what: Str) -> Number {
  number_of(word) else fail line.mistake("{what} has to be a whole number, from 1 up")
}

fn parse_slot(line: Line, id: Str, fraction: Str, attempt: Str) -> Slot {
  (before, some(after)) =
    fraction.cut('/') else fail line.mistake("expected PART/PARTS, such as 1/3")
  part = parse_number(line, before, "the part")
  parts = parse_number(line, after, "the number of parts")
  if part > parts {
    fail line.mistake("there's no part {part} in a message of {parts}")
  }

  Slot { message: Message { id, parts }, part, attempt: parse_number(line, attempt, "the attempt") }
}

// True if each receipt names a declared region and status, and a part of the message with its id.
// Its attempt has to be within any limit, too.
spec fn Feed.is_consistent(self, statuses: Definition) -> Bool {
  every arrival in @arrivals {
    slot = arrival.receipt.slot
    arrival.region < @regions.all.size
      and arrival.receipt.status < statuses.names.all.size
      and slot.part <= slot.message.parts
      and slot.is_within(@max_attempts)
      and @messages.get(slot.message.id)?.parts == slot.message.parts
  }
}

// A line may repeat an earlier line's regions, so that files can be joined, but not one of its own.
fn Feed.declare(edit self, line: Line, names: [Text]) {
  // A region keeps its first place, so earlier receipts stay with it.
  claim (old @regions.all).is_prefix_of(@regions.all)

  var on_this_line = Names.new("region")
  for name in names {
    if name == "closed:" { fail line.mistake("a region can't be called {name}") }
    on_this_line.declare(line, name)
    if not @regions.has(name) { @regions.declare(line, name) }
  }
}

fn Feed.read(edit self, statuses: Definition, line: Line) {
  claim if succeeds and (old self).is_consistent(statuses) { @is_consistent(statuses) }

  match line.words {
    [] => {}
    ["regions:", _, ..] => @declare(line, line.words[1..])
    ["closed:"] => fail line.mistake("expected a message after `closed:`")
    ["closed:", ..] => @closed_ids.extend(line.words[1..])
    [region_name, id, fraction, attempt, status_name] => {
      region = @regions.find(line, region_name)
      slot = parse_slot(line, id, fraction, attempt)
      status = statuses.names.find(line, status_name)

      // Believing the smaller of two counts could deliver a message that has a part missing.
      known = @messages.get_or_insert(id, slot.message).parts
      if known != slot.message.parts {
        fail line.mistake("an earlier line gives {id} {known.with_noun("part", "parts")}")
      }

      if @max_attempts is some(limit) and slot.attempt > limit {
        fail line.mistake("attempt {slot.attempt} is beyond the limit of {limit}")
      }

      @arrivals.push(Arrival { region, receipt: Receipt { slot, status } })
    }
    else => fail line.mistake(
      "expected `regions: A B ...`, `closed: MESSAGE ...` or `REGION MESSAGE PART/PARTS ATTEMPT STATUS`"
    )
  }
}

pub fn parse(statuses: Definition, file: [u8], max_attempts: Number? = none) -> Feed {
  claim if succeeds { result.is_consistent(statuses) }

  // A file that's cut partway through a line is never merged.
  claim if succeeds { file.last() == '\n' }

  // Nor is a file with an attempt above the limit.
  claim if succeeds { result.max_attempts == max_attempts }
  claim if succeeds and max_attempts is some(limit) {
    every arrival in result.arrivals { arrival.receipt.slot.attempt <= limit }
  }

  // Nor is one that has an unusual space in a word.
  claim if succeeds and file.utf8() is some(whole) {
    every source in lines.split(whole) { lines.is_plainly_spaced(source) }
  }

  // A ledger would take one id with two counts for two messages, and could deliver the shorter.
  claim if succeeds {
    every a in result.arrivals, b in result.arrivals {
      if a.receipt.slot.message.id == b.receipt.slot.message.id {
        b.receipt.slot.part <= a.receipt.slot.message.parts
          and a.receipt.slot.message == b.receipt.slot.message
      }
    }
  }

  // A cut can fall inside a character, so only the lines that have ended are decoded.
  end = if file.find_last('\n') is some(at) { at + 1 } else { 0 }
  text = file[..end].utf8() else fail Mistake { line_number: none, message: "it isn't UTF-8 text" }
  ended = lines.split(text)

  var feed = Feed { regions: Names.new("region"), max_attempts }
  for index, source in ended { feed.read(statuses, Line.of(index + 1, source)) }

  if end < file.size and file != lines.byte_order_mark.bytes {
    fail Mistake {
      line_number: ended.size + 1,
      message: "the last line has no line ending, so the file may be cut short",
    }
  }

  if feed.regions.all.is_empty() {
    fail Mistake { line_number: none, message: "no regions are declared" }
  }

  feed
}
