import system { FakeLog, FakeStdout }

test "the closest clusters are merged first, and then cut into groups" {
  var stdout = FakeStdout.new()
  code = with Console = edit stdout, Log = FakeLog.new() { main() }
  expect code == 0
  expect stdout.out.utf8_lossy().lines() == [
    "Brussels to Paris is 316 km, and 304 km back",
    "Lyon to Milan is 440 km, and 460 km back",
    "210 km: Amsterdam + Brussels",
    "405 km: (Amsterdam, Brussels) + Paris",
    "450 km: Lyon + Milan",
    "825 km: ((Amsterdam, Brussels), Paris) + (Lyon, Milan)",
    "Two groups: Amsterdam, Brussels, Paris | Lyon, Milan",
    "Cut at 420 km: Amsterdam, Brussels, Paris | Lyon | Milan",
  ]
}
