// The simulator's record of when a region first called each outcome final. No region reads it.
import ./definition { Definition, Outcome }
import ./entries { Entry }
import ./ledger { Message }
import ./region { Region }

pub data Verdict { time: Int, outcome: Outcome }

pub type Verdicts = Map<Message, Verdict>

// Asks the region about each message that it has just saved something for.
pub fn record(edit called: Verdicts, statuses: Definition, own: Region, saved: [Entry], time: Int) {
  for entry in saved {
    message = entry.message()
    if not called.has(message) and own.final_outcome(statuses, message) is some(outcome) {
      called[message] = Verdict { time, outcome }
    }
  }
}
