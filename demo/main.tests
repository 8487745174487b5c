import system { FakeLog, FakeStdout }

test "the card that didn't fit stays in the inbox, and the other is reordered" {
  var stdout = FakeStdout.new()
  code = with Console = edit stdout, Log = FakeLog.new() { main() }
  expect code == 0
  expect stdout.out.utf8_lossy().trim_end() == """
    Drag both cards over the notes
      entered notes
      badge: copy 2 of 2, highlight: notes
    Pause on the project's tab
      left notes
      entered project
      badge: no entry, highlight: nothing
      opened project
      badge: no entry, highlight: nothing
    Go to the column, holding Control
      entered column
      badge: copy 2 of 2, highlight: column
      line at 70
    Let go of Control, and drop
      badge: move 2 of 2, highlight: column
      line at 70
      dropped on column
      left project
      left behind: Paint the shed
    Pick up the new card, which is already last
      entered project
      entered column
      badge: no entry, highlight: nothing
    Go to the top of the column, and drop
      badge: move 1 of 1, highlight: column
      line at 40
      dropped on column
      left project
    Inbox: Paint the shed
    Column: Fix the gate, Buy nails
    """
}
