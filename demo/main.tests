import system { FakeLog, FakeStdout }

test "the demo prints each locale's sentence, and a list with no stray marks" {
  var stdout = FakeStdout.new()
  with Console = edit stdout, Log = FakeLog.new() { main() }
  expect stdout.out.utf8_lossy().replace("\u{a0}", "~").replace("\u{202f}", "^") == """
    “Have you read ‘Who Goes There?’” she asked—again.
    ‘Have you read “Who Goes There?”’ she asked~– again.
    „Kennst du ‚Wer da?‘“, fragte sie~– wieder.
    «~As-tu lu “Qui va là^?”~» dit-elle~— encore.
    Carr, E. H., <i>What Is History?</i> (London: Macmillan), p.~7.
    Albee, E., <i>Who’s Afraid of Virginia Woolf?</i>
    <i>Monsters, Inc.</i>
    <i>Beowulf</i> (Faber).

    """
}
