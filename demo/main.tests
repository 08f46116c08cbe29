import system { FakeLog, FakeStdout }

test "the demo finds the pump, the foreground and the projects that pay" {
  var stdout = FakeStdout.new()
  code = with Console = edit stdout, Log = FakeLog.new() { main() }
  expect code == 0
  expect stdout.out.utf8_lossy() == """
    The mains can deliver 85 liters a second.
      lake to pump: 70
      well to pump: 0
      well to farm: 15 (a bottleneck)
      pump to town: 30
      pump to farm: 40
      The pump is a bottleneck.
    The picture, and its foreground without the specks:
      1201021710  ..........
      0278897201  ..#####...
      1892989810  .#######..
      0798819702  .#######..
      2107988120  ...####...
      0610210201  ..........
    Build bridge, market, mill, for a profit of 3.

    """
}
