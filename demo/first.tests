import system { FakeStdout }

test "README.md's example prints what it shows" {
  var stdout = FakeStdout.new()
  with Console = edit stdout { main() }
  expect stdout.out.utf8_lossy() == """
    She said, “I read ‘Who Goes There?’”
    She said, ‘I read “Who Goes There?”’

    """
}
