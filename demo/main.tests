import system { FakeStdout }

test "each route's size is found, and all the data arrives" {
  var stdout = FakeStdout.new()
  with Console = edit stdout { main() }
  printed = stdout.out.utf8_lossy()
  expect printed.lines().filter(line => line.starts_with("The size is")) == [
    "The size is 1412, and 500000 bytes arrived intact.",
    "The size is 1362, and 500000 bytes arrived intact.",
    "The size is 1472, and 500000 bytes arrived intact.",
  ]
}
