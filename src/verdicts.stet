// The simulator's record of when a region first called each outcome final. No region reads it.
import ./agreement
import ./definition { Definition, Outcome }
import ./entries { Closing, Entry }
import ./finality { Policy }
import ./finality_lemmas
import ./job { Job }
import ./ledger { Ledger, Message, Slot }
import ./outcome { is_outcome }
import ./region { Region, Saved }
import ./timeliness

pub data Verdict { time: Int, outcome: Outcome }

pub type Verdicts = Map<Message, Verdict>

// True if there's a verdict on just what the region now calls final, with the merge's outcome.
pub spec fn are_up_to_date(job: Job, own: Region, called: Verdicts) -> Bool {
  (every message: Message { called.has(message) == own.is_final(job.policy, message) })
    and have_merged_outcomes(job, called)
}

// True if each verdict's outcome is that of merging all the receipts.
spec fn have_merged_outcomes(job: Job, called: Verdicts) -> Bool {
  every message: Message, whole: Ledger {
    if called.get(message) is some(verdict) and job.merges_to(whole) {
      is_outcome(job.policy.statuses, whole, message, verdict.outcome)
    }
  }
}

pub spec fn are_kept(before: Verdicts, after: Verdicts) -> Bool {
  every message: Message {
    if before.has(message) { after.get(message) == before.get(message) }
  }
}

// True if `after` adds nothing but the region's own verdicts.
spec fn only_adds_finals(before: Verdicts, after: Verdicts, policy: Policy, own: Region) -> Bool {
  are_kept(before, after) and every message: Message {
    if after.get(message) is some(verdict) and not before.has(message) {
      own.is_final(policy, message)
        and is_outcome(policy.statuses, own.merged, message, verdict.outcome)
    }
  }
}

// True for a closing that leaves its message closed, or a receipt that leaves its part settled.
// No other entry can make an outcome final.
spec fn decisive(policy: Policy, own: Region, entry: Entry) -> Bool {
  match entry {
    :receipt(receipt) => finality.part_settled(policy, own.merged, receipt.slot)
    :closing(closing) => own.is_closed(closing.message)
  }
}

fn is_decisive(policy: Policy, own: Region, entry: Entry) -> Bool {
  claim result == decisive(policy, own, entry)

  match entry {
    :receipt(receipt) => finality.is_part_settled(policy, own.merged, receipt.slot)
    :closing(closing) => own.has_every_closing(closing.message)
  }
}

// True if there's a verdict on each final message that has a decisive entry among those added.
spec fn has_new_finals(called: Verdicts, policy: Policy, own: Region, added: [Entry]) -> Bool {
  every entry in added {
    if decisive(policy, own, entry) and own.is_final(policy, entry.message()) {
      called.has(entry.message())
    }
  }
}

// Asks the region about each message that a save could have made final, given what it added.
//
// An answer can take a look at every part, and a lossy network brings each receipt many times. So
// only an entry that's both new and decisive is a reason to ask.
pub fn record(edit called: Verdicts, policy: Policy, own: Region, added: [Entry], time: Int) {
  claim only_adds_finals(old called, called, policy, own)
  claim has_new_finals(called, policy, own, added)

  for entry in added {
    message = entry.message()
    if not called.has(message)
        and is_decisive(policy, own, entry)
        and own.final_outcome(policy, message) is some(final) {
      called[message] = Verdict { time, outcome: final }
    }
  }
}

// Only a message's own statuses and closings decide whether it's final.
proof fn is_unaffected(policy: Policy, before: Region, after: Region, message: Message) {
  require after.confirmed.size == before.confirmed.size
    and before.order.value == policy.statuses.order
  require every slot: Slot {
    slot.message != message or after.merged.status(slot) == before.merged.status(slot)
  }

  require every region: Size {
    after.holds(:closing(Closing { region, message }))
      == before.holds(:closing(Closing { region, message }))
  }

  claim after.is_final(policy, message) == before.is_final(policy, message)

  finality_lemmas.others_are_ignored(policy, before.merged, after.merged, message)
}

// A crash rebuilds the same statuses and keeps the closings, so it changes nothing that's final.
pub proof fn are_up_to_date_after_a_crash(
  job: Job,
  before: Region,
  after: Region,
  called: Verdicts,
) {
  require after.confirmed.size == before.confirmed.size
    and before.order.value == job.order()
    and identical(after.closed_by, before.closed_by)
  require every slot: Slot { after.merged.status(slot) == before.merged.status(slot) }
  claim if are_up_to_date(job, before, called) { are_up_to_date(job, after, called) }

  prove every message: Message {
    after.is_final(job.policy, message) == before.is_final(job.policy, message)
  } by {
    is_unaffected(job.policy, before, after, message)
  }
}

// No save makes a final outcome open again.
proof fn stays_final(
  policy: Policy,
  before: Region,
  after: Region,
  saved: Saved,
  message: Message,
) {
  require after.has_saved(before, saved) and before.order.value == policy.statuses.order
  claim if before.is_final(policy, message) { after.is_final(policy, message) }

  prove every slot: Slot {
    if before.merged.status(slot) is some(status) {
      after.holds(:receipt(ledger.Receipt { slot, status }))
    }
  }

  finality_lemmas.run_out_stays(policy, before.merged, after.merged, message)
}

// `record` asks about every message that a save makes final.
proof fn none_is_missed(
  policy: Policy,
  before: Region,
  after: Region,
  saved: Saved,
  called: Verdicts,
  message: Message,
) {
  require after.has_saved(before, saved) and has_new_finals(called, policy, after, saved.added)
  require after.is_final(policy, message) and not called.has(message)
  claim before.is_final(policy, message)

  // If it's closed, this save added none of its closings, so it was closed before.
  if not after.is_closed(message) {
    finality_lemmas.unsettled_parts_settle_nothing(policy, before.merged, after.merged, message)
  }
}

pub proof fn are_up_to_date_after_saving(
  job: Job,
  before: Region,
  after: Region,
  saved: Saved,
  earlier: Verdicts,
  called: Verdicts,
) {
  require after.has_saved(before, saved) and are_up_to_date(job, before, earlier)
  require only_adds_finals(earlier, called, job.policy, after)
  require has_new_finals(called, job.policy, after, saved.added)
  require after.order.value == job.order() and timeliness.is_backed(job, after)
  require agreement.were_sent(job.arrivals, after.journal)
  require every arrival in job.arrivals { arrival.region < after.confirmed.size }
  claim are_up_to_date(job, after, called)

  prove every message: Message { called.has(message) == after.is_final(job.policy, message) } by {
    stays_final(job.policy, before, after, saved, message)
    if after.is_final(job.policy, message) and not called.has(message) {
      none_is_missed(job.policy, before, after, saved, called, message)
    }
  }

  prove every message: Message, whole: Ledger {
    if called.get(message) is some(verdict) and job.merges_to(whole) {
      is_outcome(job.policy.statuses, whole, message, verdict.outcome)
    }
  } by {
    timeliness.finals_are_right(job, after, message, whole)
  }
}

// True if the verdicts are on just the messages that a merge calls final, with the same outcomes.
pub spec fn match_merge(job: Job, called: Verdicts) -> Bool {
  have_merged_outcomes(job, called) and every message: Message, whole: Ledger {
    if job.merges_to(whole) {
      called.has(message)
        == (job.closed.has(message) or finality.message_settled(job.policy, whole, message))
    }
  }
}

// Once every closing and every journal is acknowledged, each region has every closing.
pub proof fn quiet_regions_match(job: Job, regions: [Region], id: Size, called: Verdicts) {
  require id < regions.size and agreement.are_sound(job.order(), job.arrivals, regions)
  require timeliness.is_backed(job, regions[id]) and job.merges_to(regions[id].merged)
  require every own in regions { own.is_passed_on() }
  require every message in job.closed {
    every region in 0..regions.size { regions[region].holds(:closing(Closing { region, message })) }
  }

  require are_up_to_date(job, regions[id], called)
  claim match_merge(job, called)

  own = regions[id]
  prove every message in job.closed, region in 0..regions.size {
    own.holds(:closing(Closing { region, message }))
  } by {
    prove regions[region].journal.has(:closing(Closing { region, message }))
    prove agreement.is_true_ack(
      job.arrivals,
      regions,
      id,
      :to_peer(region, regions[region].confirmed[id]),
    )
  }

  prove every message: Message { own.is_closed(message) == job.closed.has(message) }

  prove every message: Message, whole: Ledger {
    if job.merges_to(whole) {
      finality.message_settled(job.policy, own.merged, message)
        == finality.message_settled(job.policy, whole, message)
    }
  } by {
    finality_lemmas.others_are_ignored(job.policy, own.merged, whole, message)
  }
}
