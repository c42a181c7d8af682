test "the reasons are given by kind, and then in the order that they came" {
  var hazards = Hazards()
  hazards.add(:killed, "pump")
  hazards.add(:unkillable, "vent")
  for step in ["heat", "dose"] { hazards.add(:lost, step) }

  reasons: List<Text> = [
    "`vent` couldn't be killed",
    "`heat` has no outcome",
    "`dose` has no outcome",
    "`pump` got SIGKILL, or its helper did, so its work may still be running",
  ]
  expect hazards.reasons(:fifth) == reasons
  expect hazards.reasons(:fourth) == reasons[..3]
}

test "a failure step that has no outcome is only named once" {
  var hazards = Hazards()
  hazards.add(:failure_step_started, "undo")
  hazards.add(:lost, "undo")
  expect hazards.reasons(:fifth) == ["`undo` has no outcome"]
}
