// Generated definitions, each with a model that calls nothing of the code's.
//
// In the model a status is a set of facts, held as bits, and covers those that have only some of
// its facts. If the statuses include the union of each pair, that's the pair's combination. Given
// enough facts, every usable definition has this form.
import random
import ./definition { Outcome }
import ./ledger { Receipt, Slot }
import ./samples { Few }

pub type Facts = Int where 0 <= it <= 15

// There's one for each set of facts. Some have a meaning of their own, and some just look as if so.
const names: List<Text> = [
  "delivered", "failed", "sent", "pending", "Delivered", "undelivered", "failed2", "means",
  "supersedes", "statuses", "a#b", "livré", "1/2", "0", "read", "expired",
]

pub data ModelStatus { name: Text, facts: Facts, stated: Outcome? }

pub fn ModelStatus.covers(self, other: ModelStatus) -> Bool { (@facts | other.facts) == @facts }

pub fn ModelStatus.supersedes(self, other: ModelStatus) -> Bool { self != other and @covers(other) }

pub fn ModelStatus.meaning(self) -> Outcome {
  @stated else match @name {
    "delivered" => :delivered
    "failed" => :failed
    else => :pending
  }
}

// The statuses are in the order in which the text declares them.
pub data Model { statuses: List<ModelStatus>, text: Text }

pub fn Model.combine(self, a: Size, b: Size) -> Size {
  union = @statuses[a].facts | @statuses[b].facts
  @statuses.find_where(status => status.facts == union) else panic("the model is usable")
}

// A generated receipt that suits any model.
pub data Drawn { region: u8, parts: Few, part: Few, attempt: Few, status: u8 }

pub fn Drawn.receipt(self, model: Model) -> Receipt {
  slot = Slot { message: samples.message(@parts), part: min(@part, @parts), attempt: @attempt }
  Receipt { slot, status: Int(@status) % model.statuses.size }
}

// The seed chooses the names, the meanings and how it's all written.
pub data Sketch { first: Facts, more: List<Facts>, seed: Int }

// A definition of just the sketch's statuses, which may be refused.
pub fn Sketch.unchecked(self) -> Model { model_of(Set.of(@more + [@first]), @seed) }

// A definition of the sketch's statuses, and of all their combinations.
pub fn Sketch.usable(self) -> Model {
  var family = Set.of([@first])
  for facts in @more {
    for earlier in family.keys() { family.add(earlier | facts) }
    family.add(facts)
  }

  model_of(family, @seed)
}

fn model_of(family: Set<Facts>, seed: Int) -> Model {
  var rng = random.new(seed), shuffled = family.keys(), statuses = List<ModelStatus>()
  rng.shuffle(edit shuffled)
  for at, facts in shuffled {
    stated: Outcome? = if rng.below(2) == 0 { Outcome.all[rng.below(3)] } else { none }
    statuses.push(ModelStatus { name: names[at], facts, stated })
  }

  rng.shuffle(edit statuses)
  Model { statuses, text: write(statuses, edit rng) }
}

// Every step that no others imply, some that they do, some repeats, and the stated meanings.
fn statements(statuses: [ModelStatus], edit rng: random.Rng) -> List<List<Text>> {
  var all = List<List<Text>>()
  for high in statuses {
    var lower = List<Text>()
    for low in statuses.filter(low => high.supersedes(low)) {
      is_implied = statuses.any(middle => high.supersedes(middle) and middle.supersedes(low))
      if not is_implied { lower.push(low.name) }
      if rng.below(5) == 0 { lower.push(low.name) }
    }

    for some_lower in lower.chunks(rng.between(1, 5)) {
      start: List<Text> = [high.name, "supersedes"]
      all.push(start + some_lower)
    }

    if high.stated is some(meaning) { all.push([high.name, "means", meaning.name]) }
  }

  rng.shuffle(edit all)
  all
}

const gaps: List<Text> = [" ", "   ", "\t"]

const endings: List<Text> = [
  "\n",
  "\r\n",
  " # sent\n",
  "\n\n  ",
  "\n#failed supersedes delivered\n",
]

// Declarations are mixed in among the statements, each as late as it can be.
fn write(statuses: [ModelStatus], edit rng: random.Rng) -> Text {
  var text = "", declared = 0
  for words in statements(statuses, edit rng) {
    last = statuses.find_last_where(status => words.has(status.name)) else panic("it names one")
    if last >= declared {
      text.add("statuses: {statuses[declared..last + 1].map(status => status.name).join(" ")}\n")
      declared = last + 1
    }

    text.add(words.join(gaps[rng.below(gaps.size)]) + endings[rng.below(endings.size)])
  }

  text + statuses[declared..].map(status => "statuses: {status.name}").join("\n")
}
