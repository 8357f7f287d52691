import ./samples
import ./sketches { Model, Sketch }

fn warnings_for(text: Str) -> List<Text> {
  statuses = definition.parse(text)
  of(statuses).map(warning => warning.message(statuses))
}

expect warnings_for("statuses: sent delivered\ndelivered supersedes sent").is_empty()
expect warnings_for("statuses: sent") == ["no status means delivered, so no message ever will be"]

expect warnings_for(samples.disputes)
  == ["disputed supersedes delivered, so a delivered message can stop being delivered"]

expect warnings_for("statuses: sent failed delivered\ndelivered supersedes sent failed") == [
  "sent and failed combine into delivered, so a part can be delivered with no receipt that says so",
]

test "warnings are ordered by kind, and a status that takes a delivery back gets only that one" {
  text = """
    statuses: retrying disputed expired failed acked delivered
    failed supersedes expired
    retrying supersedes failed
    delivered supersedes retrying acked
    disputed supersedes delivered
    expired means failed
    """
  expect warnings_for(text).map(message => message.cut(',').0) == [
    "retrying and acked combine into delivered",
    "expired and acked combine into delivered",
    "failed and acked combine into delivered",
    "disputed supersedes delivered",
    "retrying supersedes expired",
  ]
}

fn model_warnings(model: Model) -> List<Text> {
  deliveries = model.statuses.filter(status => status.meaning() == :delivered)
  failures = model.statuses.filter(status => status.meaning() == :failed)
  var general = List<Text>(), invented = List<Text>()
  var retracted = List<Text>(), revived = List<Text>()
  if deliveries.is_empty() {
    general.push("no status means delivered, so no message ever will be")
  }

  for a, first in model.statuses {
    if deliveries.has(first) { continue }
    for b, second in model.statuses {
      both = model.statuses[model.combine(a, b)]
      if a < b and not deliveries.has(second) and deliveries.has(both) {
        cause = "{first.name} and {second.name} combine into {both.name}"
        invented.push("{cause}, so a part can be delivered with no receipt that says so")
      }
    }

    if deliveries.first_where(delivery => first.covers(delivery)) is some(low) {
      cause = "{first.name} supersedes {low.name}"
      retracted.push("{cause}, so a delivered message can stop being delivered")
    } else if first.meaning() == :pending {
      low = failures.first_where(failure => first.covers(failure)) else continue
      cause = "{first.name} supersedes {low.name}"
      revived.push("{cause}, so a failed message can go back to pending")
    }
  }

  general + invented + retracted + revived
}

test "the warnings for any definition agree with a model" (sketch: Sketch) {
  model = sketch.usable()
  expect warnings_for(model.text) == model_warnings(model)
}
