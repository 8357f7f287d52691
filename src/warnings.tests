import ./samples
import ./sketches { Model, Sketch }

fn warnings_for(text: Str) -> List<Text> { of(definition.parse(text)) }

expect warnings_for("statuses: sent delivered\ndelivered supersedes sent").is_empty()
expect warnings_for("statuses: sent") == ["no status means delivered, so no message ever will be"]

expect of(samples.statuses())
  == ["disputed supersedes delivered, so a delivered message can stop being delivered"]

expect warnings_for("statuses: sent failed delivered\ndelivered supersedes sent failed") == [
  "sent and failed combine into delivered, so a part can be delivered with no receipt that says so",
]

// Lists every pair that deserves each warning, and keeps the first.
fn model_warnings(model: Model) -> List<Text> {
  var invented = List<Text>(), retracted = List<Text>()
  for a, first in model.statuses {
    if first.meaning() == :delivered { continue }
    for b, second in model.statuses {
      both = model.statuses[model.combine(a, b)]
      if second.meaning() != :delivered and both.meaning() == :delivered {
        invented.push("{first.name} and {second.name} combine into {both.name}")
      }

      if second.meaning() == :delivered and both == first {
        retracted.push("{first.name} supersedes {second.name}")
      }
    }
  }

  var expected = List<Text>()
  if model.statuses.all(status => status.meaning() != :delivered) {
    expected.push("no status means delivered, so no message ever will be")
  }

  if invented.first() is some(pair) {
    expected.push("{pair}, so a part can be delivered with no receipt that says so")
  }

  if retracted.first() is some(pair) {
    expected.push("{pair}, so a delivered message can stop being delivered")
  }

  expected
}

test "the warnings for any definition agree with a model" (sketch: Sketch) {
  model = sketch.usable()
  expect warnings_for(model.text) == model_warnings(model)
}
