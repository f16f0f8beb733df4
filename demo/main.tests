import system { FakeLog, FakeStdout }

test "the mixer starts within a millisecond, and the busy jobs share the rest by weight" {
  var stdout = FakeStdout.new()
  code = with Console = edit stdout, Log = FakeLog.new() { main() }
  expect code == 0
  expect stdout.out.utf8_lossy().lines() == [
    "compiler .####....####.##.....###.#######.....####.####...####..#.###.... 36 ms",
    "backup   .....###.....#...####............####.........##.....##.....#### 20 ms",
    "mixer    #.......#.......#.......#.......#........#......#.......#....... 8 ms",
  ]
}
