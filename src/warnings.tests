import ./samples
import ./sketches { Model, Sketch }

fn warnings_for(text: Str) -> List<Text> {
  statuses = definition.parse(text)
  of(statuses).map(warning => warning.message(statuses))
}

expect warnings_for("statuses: sent delivered\ndelivered supersedes sent").is_empty()
expect warnings_for("statuses: sent") == ["no status means delivered, so no message ever will be"]

expect warnings_for(samples.disputes)
  == ["disputed supersedes delivered, so a delivered message can stop being delivered"]

expect warnings_for("statuses: sent failed delivered\ndelivered supersedes sent failed") == [
  "sent and failed combine into delivered, so a part can be delivered with no receipt that says so",
]

fn model_warnings(model: Model) -> List<Text> {
  deliveries = model.statuses.filter(status => status.meaning() == :delivered)
  var general = List<Text>(), invented = List<Text>(), retracted = List<Text>()
  if deliveries.is_empty() {
    general.push("no status means delivered, so no message ever will be")
  }

  for a, first in model.statuses {
    if deliveries.has(first) { continue }
    for b, second in model.statuses {
      both = model.statuses[model.combine(a, b)]
      if a < b and not deliveries.has(second) and deliveries.has(both) {
        cause = "{first.name} and {second.name} combine into {both.name}"
        invented.push("{cause}, so a part can be delivered with no receipt that says so")
      }
    }

    if deliveries.first_where(delivery => first.covers(delivery)) is some(low) {
      cause = "{first.name} supersedes {low.name}"
      retracted.push("{cause}, so a delivered message can stop being delivered")
    }
  }

  general + invented + retracted
}

test "the warnings for any definition agree with a model" (sketch: Sketch) {
  model = sketch.usable()
  expect warnings_for(model.text) == model_warnings(model)
}
