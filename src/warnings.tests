import ./samples

fn warnings_for(text: Str) -> List<Text> { of(definition.parse(text)) }

expect warnings_for("statuses: sent delivered\ndelivered supersedes sent").is_empty()
expect warnings_for("statuses: sent") == ["no status means delivered, so no message ever will be"]

expect of(samples.statuses())
  == ["disputed supersedes delivered, so a delivered message can stop being delivered"]

expect warnings_for("statuses: sent failed delivered\ndelivered supersedes sent failed") == [
  "sent and failed combine into delivered, so a part can be delivered with no receipt that says so",
]
