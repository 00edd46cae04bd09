import system { FakeLog, FakeStdout }

test "the session finds the bug, and comes back to the same end" {
  var stdout = FakeStdout.new()
  code = with Console = edit stdout, Log = FakeLog.new() { main() }
  expect code == 0
  expect stdout.out.utf8_lossy().lines()[..6] == [
    "The game is over       1,578,277  lives=0 count=0  pc 8: halt",
    "The last life is here    526,266  lives=3 count=1  pc 17: store(value, pointer)",
    "The function's entry     526,008  lives=3 count=65  pc 15: set(value, 0)",
    "Its caller               526,007  lives=3 count=65  pc 5: call(15)",
    "The bug                  526,006  lives=3 count=0  pc 4: set(count, 65)",
    "The same end again     1,578,277  lives=0 count=0  pc 8: halt",
  ]
}
