// A user's status definition: the names, what each means for a delivery, and their order.
import ./lines { Line, Mistake, Names }
import ./order { BadPair, Order }
import ./ranking { Circle, Ranking, Status, Step }

// What a status means for an attempt, and what becomes of a part or a message.
pub type Outcome = pending | failed | delivered

pub type Definition {
  pub readonly names: Names,
  meanings: List<Outcome>,
  pub readonly order: Order,
} where meanings.size == order.count()

// A definition that's well formed, but by which receipts couldn't always be merged.
pub data Refused { message: Text }

pub fn Definition.name(self, status: Status) -> Str { @names.all[status] }

pub fn Definition.meaning(self, status: Status) -> Outcome { @meanings[status] }

pub fn Definition.means(self, status: Status, meaning: Outcome) -> Bool {
  @meanings.get(status) == meaning
}

pub fn Definition.can_deliver(self) -> Bool { @meanings.has(:delivered) }

// The file's statements, before they're checked against each other.
type Draft { names: Names, steps: List<Step> = [], meanings: Map<Status, Outcome> = Map() }

fn Draft.read(edit self, line: Line) {
  match line.words {
    [] => {}
    ["statuses:", _, ..] => for name in line.words[1..] { @names.declare(line, name) }
    [name, "supersedes", _, ..] => {
      higher = @names.find(line, name)
      for lower in line.words[2..] {
        @steps.push(Step { higher, lower: @names.find(line, lower) })
      }
    }
    [name, "means", word] => {
      status = @names.find(line, name)
      meaning = Outcome.from_name(word)
        else fail line.mistake("a status means delivered, failed or pending")
      if @meanings.has(status) { fail line.mistake("{name} already has a meaning") }
      @meanings[status] = meaning
    }
    else =>
      fail line.mistake("expected `statuses: A B ...`, `A supersedes B ...` or `A means OUTCOME`")
  }
}

// Unless the file says otherwise, the statuses called delivered and failed mean just that.
fn Draft.meaning(self, status: Status) -> Outcome {
  @meanings.get(status) else Outcome.from_name(@names.all[status]) else :pending
}

fn explain_circle(names: [Text], step: Step) -> Text {
  higher = names[step.higher]
  if step.higher == step.lower { return "{higher} supersedes itself" }
  "{higher} and {names[step.lower]} supersede each other"
}

fn explain_pair(names: [Text], pair: BadPair) -> Text {
  why = match pair.reason {
    :uncovered => "no status covers both"
    :rivals(one, other) =>
      "{names[one]} and {names[other]} cover both, and neither is below the other"
  }

  "{names[pair.first]} and {names[pair.second]} have no single combination: {why}"
}

pub fn parse(text: Str) -> Definition {
  var draft = Draft { names: Names.new("status") }
  for index, source in lines.split(text) { draft.read(Line.of(index + 1, source)) }
  names = draft.names.all
  if names.is_empty() {
    fail Mistake { line_number: none, message: "no statuses are declared" }
  }

  checked = Order.of(Ranking.of(names.size, draft.steps)) catch flaw {
    fail Refused {
      message: match flaw {
        Circle(circle) => explain_circle(names, circle.step)
        BadPair(pair) => explain_pair(names, pair)
      },
    }
  }

  meanings = List.filled_by(names.size, status => draft.meaning(status))
  Definition { names: draft.names, meanings, order: checked }
}
