// A definition and receipts for tests. There are few of each thing, so generated ones often clash.
import ./definition { Definition, Outcome }
import ./ledger { Message, Number, Receipt, Slot }

pub type Word = sent | failed | delivered | read | disputed

pub const disputes = """
  statuses: sent failed delivered read disputed
  failed supersedes sent
  delivered supersedes sent
  read supersedes delivered
  disputed supersedes failed read
  read means delivered
  """

pub const meanings: List<Outcome> = [:pending, :failed, :delivered, :delivered, :pending]

pub fn statuses() -> Definition {
  definition.parse(disputes) catch _ { panic("it's valid") }
}

// The message with that many parts.
pub fn message(parts: Number) -> Message { Message { id: "m{parts}", parts } }

pub fn receipt(parts: Number, part: Number, attempt: Number, word: Word) -> Receipt {
  Receipt { slot: Slot { message: message(parts), part, attempt }, status: Int(word) }
}

pub type Few = Int where 1 <= it <= 3
pub data Sample { parts: Few, part: Few, attempt: Few, word: Word }

pub fn Sample.receipt(self) -> Receipt { receipt(@parts, min(@part, @parts), @attempt, @word) }
