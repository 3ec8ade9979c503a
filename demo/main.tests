import system { FakeLog, FakeStdout }

test "the demo finds the gap, the double count and the unexplained change" {
  var stdout = FakeStdout.new()
  code = with Console = edit stdout, Log = FakeLog.new() { main() }
  expect code == 0
  expect stdout.out.utf8_lossy().trim_end() == """
    Hires: 16 during 2026-01-01..2026-04-01 from Berlin hires
    Both offices: 20 during 2026-01-01..2026-04-01 from Berlin hires, Paris hires (with gaps)
    Missing: Paris hires for 2026-03-01..2026-04-01
    Refused: "Berlin hires" would be counted twice for 2026-01-01..2026-02-01
    2026-01-01..2026-02-01: expected 103, found 103, balanced
    2026-02-01..2026-03-01: expected 110, found 108, -2 unexplained
    2026-03-01..2026-04-01: expected 107, found 107, balanced
    Average headcount: about 104.8
    Pumped: 840 during 2026-06-01..2026-06-08 from pump
    Used: 700 during 2026-06-01..2026-06-08 from garden (estimated)
    Left: 640 at 2026-06-08 from garden, pump, tank (estimated)
    """
}
