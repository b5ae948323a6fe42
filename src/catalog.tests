import system { FakeLog, FakeStdout }
import ./legacy { Legacy }

with Log = FakeLog.new(), Stdout, Console = FakeStdout.new()

test "a statement that the encoder doesn't confirm isn't printed" {
  stored = archive.parse(Legacy.encode("t: a < b\nu: c"))
  other = Checker.open(Legacy.encode("t: b < a\nu: c"))
  expect not print(stored, other, 100)
  expect Stdout.out == "u: c\n"
  expect Log.lines is [line]
    and line.contains("t is left out: its readable form doesn't encode back")
}
