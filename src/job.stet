// All that `merge` or `simulate` works from, once the files and the options have been read.
import ./definition { Definition }
import ./feed { Arrival, Feed }
import ./finality { Policy }
import ./ledger { Ledger, Message, Receipt }
import ./order { Order }

pub type Job {
  pub readonly policy: Policy,
  pub readonly regions: List<Text>,
  pub readonly arrivals: List<Arrival>,
  pub readonly closed: Set<Message>,
  pub readonly wants_finality: Bool,  // true with `--final`
}
  claim every arrival in @arrivals {
    arrival.region < @regions.size and arrival.receipt.slot.is_within(@policy.max_attempts)
  }

pub fn Job.new(take statuses: Definition, take input: Feed, wants_finality: Bool = false) -> Job {
  proved require every arrival in input.arrivals {
    arrival.region < input.regions.all.size and arrival.receipt.slot.is_within(input.max_attempts)
  }

  claim identical(result.policy, old Policy { statuses, max_attempts: input.max_attempts })
  claim result.regions == old input.regions.all and result.arrivals == old input.arrivals
  claim result.wants_finality == wants_finality

  // Without `--final`, closings are ignored.
  claim result.closed == if wants_finality { old input.closed_messages() } else { Set() }

  closed = if wants_finality { input.closed_messages() } else { Set<Message>() }
  Job {
    policy: Policy { statuses, max_attempts: input.max_attempts },
    regions: input.regions.all,
    arrivals: take input.arrivals,
    closed,
    wants_finality,
  }
}

pub fn Job.order(self) -> read Order { @policy.statuses.order }

pub fn Job.receipts(self) -> List<Receipt> { @arrivals.map(arrival => arrival.receipt) }

pub spec fn Job.merges_to(self, whole: Ledger) -> Bool {
  whole.is_merge_of(@order(), @arrivals.map(arrival => arrival.receipt))
}

// Merges all the receipts in one place.
pub fn Job.merge(self) -> Ledger {
  claim @merges_to(result)

  Ledger.of(@order(), @receipts())
}
