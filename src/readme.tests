import io
import system { FakeDisk }
import ./driver { press, right, start_example, status_after }

with Fs, Disk, FileInfo, FileControl = FakeDisk.new()

const readme: Str = embed "../README.md"

test "the usual week in README.md runs as shown" {
  var app = start_example()
  expect press(edit app, "a").contains("29 here  29 unplaced")
  expect readme.contains(press(edit app, "2{right}*").lines()[22])
  expect readme.contains(press(edit app, "b"))
  expect readme.contains(status_after(edit app, "p"))
  expect readme.contains(io.read_text("club/round-4.txt").cut('\x0c').0)
}
