import system { FakeLog, FakeStdout }

test "the demo crosses the date line and takes in the pole" {
  var stdout = FakeStdout.new()
  code = with Console = edit stdout, Log = FakeLog.new() { main() }
  expect code == 0
  expect stdout.out.utf8_lossy().lines() == [
    "8286 km from (35.5494, 139.7798) to (37.6213, -122.379)",
    "  heading 55, gyroscope 0, at (35.5494, 139.7798)",
    "  heading 68, gyroscope 14, at (44.574024348, 161.194401861)",
    "  heading 88, gyroscope 33, at (48.479305194, -172.181734362)",
    "  heading 108, gyroscope 54, at (45.819703429, -144.920351528)",
    "  heading 123, gyroscope 69, at (37.6213, -122.379)",
    "(35.5494, 139.7798) and (-35.5494, -40.2202) are opposite, so no single route joins them",
    "Fiji and Samoa: latitudes -19.5 to -13.4, longitudes 177 to -171.4",
    "Within 200 km of the camp: latitudes 87.201359272 to 90, longitudes -180 to 180",
  ]
}
