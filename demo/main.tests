import system { FakeLog, FakeStdout }

test "the demo gets the arm and the gripper back" {
  var stdout = FakeStdout.new()
  code = with Console = edit stdout, Log = FakeLog.new() { main() }
  expect code == 0
  expect stdout.out.utf8_lossy().lines() == [
    "The tables:",
    "  arm: wrist=90 elbow=450",
    "  gripper: jaw=35",
    "  conveyor: belt=7000 gate=15",
    "Each backup protects them with 2 value slots.",
    "Refused: the survivors disagree on controller 2's updates.",
    "Recovered, after delivering its last update:",
    "  arm: wrist=90 elbow=450",
    "  gripper: jaw=35",
    "  conveyor: belt=7250 gate=15",
  ]
}
