import system { FakeLog, FakeStdout }

test "each reader keeps an edition, and the prediction comes true" {
  var stdout = FakeStdout.new()
  code = with Console = edit stdout, Log = FakeLog.new() { main() }
  expect code == 0
  expect stdout.out.utf8_lossy().trim_end() == """
    With three readers: 288 bytes live, 560 held
    After 10,000 more edits: 288 bytes live, 560 held
      Ada reads: Pluto is the ninth planet.
      Ben reads: Pluto is a dwarf planet.
      Cy reads: Pluto is a dwarf planet with five moons.
    What dropping snapshots would recover:
      Ada: 208 bytes
      Ben: 144 bytes
      Cy: 80 bytes
      Ben to Cy: 288 bytes
      Ada to Cy: 560 bytes
    Dropping Ben to Cy released 288 bytes
    With one reader: 288 bytes live, 272 held
      Ada reads: Pluto is the ninth planet.
    """
}
