// A definition, receipts and faults for tests. There are few messages, parts and attempts, so
// generated receipts often clash.
import ./definition { Definition, Outcome }
import ./feed { Arrival, Feed }
import ./ledger { Message, Number, Receipt, Slot }

pub type Word = sent | failed | delivered | read | disputed

pub const disputes = """
  statuses: sent failed delivered read disputed
  failed supersedes sent
  delivered supersedes sent
  read supersedes delivered
  disputed supersedes failed read
  read means delivered
  """

pub const meanings: List<Outcome> = [:pending, :failed, :delivered, :delivered, :pending]

pub fn statuses() -> Definition {
  definition.parse(disputes) catch _ { panic("it's valid") }
}

// The message with that many parts.
pub fn message(parts: Number) -> Message { Message { id: "m{parts}", parts } }

pub fn receipt(parts: Number, part: Number, attempt: Number, word: Word) -> Receipt {
  Receipt { slot: Slot { message: message(parts), part, attempt }, status: Int(word) }
}

pub type Few = Int where 1 <= it <= 3
pub data Sample { parts: Few, part: Few, attempt: Few, word: Word }

pub fn Sample.receipt(self) -> Receipt { receipt(@parts, min(@part, @parts), @attempt, @word) }

// The regions are r0, r1 and so on. The number beside each receipt picks one, wrapping around.
pub fn feed_of(region_count: Number, receipts: [(u8, Receipt)]) -> Feed {
  names = List.filled_by(region_count, id => "r{id}").join(" ")
  var input = feed.parse(statuses(), "regions: {names}\n")
  for (to, sent) in receipts {
    input.messages[sent.slot.message.id] = sent.slot.message
    input.arrivals.push(Arrival { region: Int(to) % region_count, receipt: sent })
  }

  input
}

pub type OutageCount = u16 where it <= 12

// Higher losses only make a run longer. Plain tests have the highest.
pub type Loss = Int where 0 <= it <= 80
