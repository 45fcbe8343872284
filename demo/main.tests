import system { FakeLog, FakeStdout }

test "the survey reports every answer" {
  var stdout = FakeStdout.new()
  code = with Console = edit stdout, Log = FakeLog.new() { main() }
  expect code == 0
  expect stdout.out.utf8_lossy() == """
    Pairs of houses: 199,990,000
    Cluster pairs: 1,277,819
    Network: 1,277,819 links, stretch 2
    Closest: houses 16754 and 16982, 0.38 m apart
    Diameter: 118.4 to 124.4 km
    Within 5 km: 5,948,884 to 6,266,224

    """
}
