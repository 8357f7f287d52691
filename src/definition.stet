// A user's status definition: the names, what each means for a delivery, and their order.
import ./lines { Line, Mistake, Names }
import ./order { BadPair, Order }
import ./ranking { Circle, Ranking, Status, Step }
import ./wording

// What a status means for an attempt, and what becomes of a part or a message.
pub type Outcome = pending | failed | delivered

pub type Definition {
  pub readonly names: Names,
  meanings: List<Outcome>,
  pub readonly order: Order,
  non_deliveries_over: List<Status?>,  // by status, the first non-delivery that covers it
  meanings_over: List<List<Outcome>>,  // by status, the meanings of all that cover it
} where meanings.size == order.count()
  claim @non_deliveries_over.size == @order.count()
  claim every low, first in @non_deliveries_over {
    is_first_non_delivery(@order, @meanings, low, first)
  }

  claim @meanings_over.size == @order.count()
  claim every low, found in @meanings_over { are_meanings_over(@order, @meanings, low, found) }

// A definition that's well formed, but by which receipts couldn't always be merged.
pub data Refused { message: Text }

pub fn Definition.name(self, status: Status) -> Str { @names.all[status] }

pub fn Definition.meaning(self, status: Status) -> Outcome { @meanings[status] }

pub fn Definition.means(self, status: Status, meaning: Outcome) -> Bool {
  @meanings.get(status) == meaning
}

pub fn Definition.can_deliver(self) -> Bool { @meanings.has(:delivered) }

// True if `first` is the first-declared non-delivery that covers `low`, or none if none does.
spec fn is_first_non_delivery(
  order: Order,
  meanings: [Outcome],
  low: Status,
  first: Status?,
) -> Bool {
  (if first is some(high) { order.covers(high, low) and meanings.get(high) != :delivered })
    and every high in 0..(first else order.count()) {
      if order.covers(high, low) { meanings.get(high) == :delivered }
    }
}

fn find_non_delivery(order: Order, meanings: [Outcome], low: Status) -> Status? {
  claim is_first_non_delivery(order, meanings, low, result)

  for high in 0..order.count() {
    if order.covers(high, low) and meanings[high] != :delivered { return high }
  }

  none
}

// Returns the first-declared non-delivery that covers the status. A lasting delivery has none.
pub fn Definition.first_non_delivery_over(self, status: Status) -> Status? {
  @non_deliveries_over[status]
}

spec fn are_meanings_over(
  order: Order,
  meanings: [Outcome],
  low: Status,
  found: [Outcome],
) -> Bool {
  every meaning: Outcome {
    found.has(meaning)
      == any high: Status { order.covers(high, low) and meanings.get(high) == meaning }
  }
}

fn find_meanings_over(order: Order, meanings: [Outcome], low: Status) -> List<Outcome> {
  claim are_meanings_over(order, meanings, low, result)

  var found = List<Outcome>()
  for high, meaning in meanings {
    if order.covers(high, low) { found.push_unique(meaning) }
  }

  found
}

// True if a receipt could leave an attempt at `high`, from this status or from none.
pub spec fn Definition.can_rise(self, held: Status?, high: Status) -> Bool {
  high < @order.count() and if held is some(status) { @order.covers(high, status) }
}

// True if an attempt with this status, or with none yet, has that meaning or could come to have it.
pub fn Definition.could_mean(self, held: Status?, meaning: Outcome) -> Bool {
  claim result == any high: Status { @can_rise(held, high) and @means(high, meaning) }

  if held is some(status) { @meanings_over[status].has(meaning) } else { @meanings.has(meaning) }
}

// The file's statements, before they're checked against each other.
type Draft { names: Names, steps: List<Step> = [], meanings: Map<Status, Outcome> = Map() }
  claim every step in @steps {
    step.higher < @names.all.size and step.lower < @names.all.size
  }
  claim every status, _ in @meanings { status < @names.all.size }

spec fn Draft.has_step(self, high: Str, low: Str) -> Bool {
  wording.has_step(@names.all, @steps, high, low)
}

spec fn Draft.has_meaning(self, name: Str, meaning: Outcome) -> Bool {
  any status, each in @names.all { each == name and @meanings.get(status) == meaning }
}

fn Draft.declare(edit self, line: Line, names: [Text]) {
  claim if succeeds { @names.all == old @names.all + names }

  for name in names { @names.declare(line, name) }
}

fn Draft.add_steps(edit self, line: Line, name: Str, below: [Text]) {
  claim if succeeds {
    every high: Text, low: Text {
      @has_step(high, low) == ((old self).has_step(high, low) or (high == name and below.has(low)))
    }
  }

  higher = @names.find(line, name)
  for at, lower in below {
    invariant every high: Text, low: Text {
      @has_step(high, low)
        == ((old self).has_step(high, low) or (high == name and below[..at].has(low)))
    }

    @steps.push(Step { higher, lower: @names.find(line, lower) })
  }
}

fn Draft.add_meaning(edit self, line: Line, name: Str, word: Str) {
  claim if succeeds {
    every other: Text, stated: Outcome {
      @has_meaning(other, stated)
        == ((old self).has_meaning(other, stated) or (other == name and stated.name == word))
    }
  }

  status = @names.find(line, name)
  meaning =
    Outcome.from_name(word) else fail line.mistake("a status means delivered, failed or pending")
  if @meanings.has(status) { fail line.mistake("{name} already has a meaning") }
  @meanings[status] = meaning
}

// Adds all that the line says, and nothing else.
fn Draft.read(edit self, number: Int, source: Str) {
  claim if succeeds { lines.is_plainly_spaced(source) }
  claim if succeeds {
    (old @names.all).is_prefix_of(@names.all)
      and lines.spell(@names.all[old @names.all.size..], wording.declared_by(source))
  }

  claim if succeeds {
    every high: Text, low: Text {
      @has_step(high, low)
        == ((old self).has_step(high, low) or wording.line_says(source, high, "supersedes", low))
    }
  }

  claim if succeeds {
    every subject: Text, meaning: Outcome {
      @has_meaning(subject, meaning)
        == ((old self).has_meaning(subject, meaning)
          or wording.line_says(source, subject, "means", meaning.name))
    }
  }

  line = Line.of(number, source)
  match line.words {
    [] => {}
    ["statuses:", _, ..] => @declare(line, line.words[1..])
    [name, "supersedes", _, ..] => @add_steps(line, name, line.words[2..])
    [name, "means", word] => @add_meaning(line, name, word)
    else =>
      fail line.mistake("expected `statuses: A B ...`, `A supersedes B ...` or `A means OUTCOME`")
  }
}

spec fn Draft.is_read_from(self, file: [Str]) -> Bool {
  wording.are_its_names(file, @names.all)
    and wording.are_its_steps(file, @names.all, @steps)
    and every name: Text, meaning: Outcome {
      @has_meaning(name, meaning) == wording.says(file, name, "means", meaning.name)
    }
}

fn Draft.of(file: [Str]) -> Draft {
  claim if succeeds { result.is_read_from(file) }
  claim if succeeds {
    every source in file { lines.is_plainly_spaced(source) }
  }

  var draft = Draft { names: Names.new("status") }
  for index, source in file {
    invariant draft.is_read_from(file[..index])

    draft.read(index + 1, source)
  }

  draft
}

// Unless the file says otherwise, the statuses called delivered and failed mean just that.
fn Draft.meaning(self, status: Status) -> Outcome {
  @meanings.get(status) else Outcome.from_name(@names.all[status]) else :pending
}

fn explain_circle(names: [Text], step: Step) -> Text {
  higher = names[step.higher]
  if step.higher == step.lower { return "{higher} supersedes itself" }
  "{higher} and {names[step.lower]} supersede each other"
}

fn explain_pair(names: [Text], pair: BadPair) -> Text {
  why = match pair.reason {
    :uncovered => "no status covers both"
    :rivals(one, other) =>
      "{names[one]} and {names[other]} cover both, and neither is below the other"
  }

  "{names[pair.first]} and {names[pair.second]} have no single combination: {why}"
}

// True if the file gives the name that meaning, or gives it none and that's its default.
spec fn is_meant(file: [Str], name: Str, meaning: Outcome) -> Bool {
  if any stated: Outcome { wording.says(file, name, "means", stated.name) } {
    return wording.says(file, name, "means", meaning.name)
  }

  (meaning == :delivered) == (name == "delivered") and (meaning == :failed) == (name == "failed")
}

pub fn parse(text: Str) -> Definition { parse_lines(lines.split(text)) }

fn parse_lines(file: [Str]) -> Definition {
  // An accepted definition has the names, the order and the meanings that the user wrote.
  claim if succeeds {
    wording.are_its_names(file, result.names.all) and result.order.count() == result.names.all.size
  }

  claim if succeeds {
    any steps: List<Step> {
      wording.are_its_steps(file, result.names.all, steps)
        and result.order.ranking.follows_from(steps)
    }
  }

  claim if succeeds {
    every status, name in result.names.all {
      every meaning: Outcome {
        result.means(status, meaning) == is_meant(file, name, meaning)
      }
    }
  }

  // None of its words has an unusual space.
  claim if succeeds {
    every source in file { lines.is_plainly_spaced(source) }
  }

  draft = Draft.of(file)
  names = draft.names.all
  if names.is_empty() {
    fail Mistake { line_number: none, message: "no statuses are declared" }
  }

  checked = Order.of(Ranking.of(names.size, draft.steps)) catch flaw {
    fail Refused {
      message: match flaw {
        Circle(circle) => explain_circle(names, circle.step)
        BadPair(pair) => explain_pair(names, pair)
      },
    }
  }

  meanings = List.filled_by(names.size, status => draft.meaning(status))
  non_deliveries_over = List.filled_by(names.size, low => find_non_delivery(checked, meanings, low))
  meanings_over = List.filled_by(names.size, low => find_meanings_over(checked, meanings, low))
  Definition { names: draft.names, meanings, order: checked, non_deliveries_over, meanings_over }
}
