import system { FakeLog, FakeStdout }

test "the card that didn't fit stays in the inbox, and the other is reordered" {
  var stdout = FakeStdout.new()
  code = with Console = edit stdout, Log = FakeLog.new() { main() }
  expect code == 0
  expect stdout.out.utf8_lossy().trim_end() == """
    Drag both cards over the notes
      entered notes
      badge: copy 2 of 2, highlight: notes
    Pause on the project's tab
      left notes
      entered project
      badge: no entry, highlight: nothing
      opened project
      badge: no entry, highlight: nothing
    Go to the column, holding Control
      entered column
      badge: copy 2 of 2, highlight: column
      line at 70
    Let go of Control, and drop
      badge: move 2 of 2, highlight: column
      line at 70
      dropped on column
      left project
      left behind: Paint the shed
    Pick up the new card, which is already last
      entered project
      entered column
      badge: no entry, highlight: nothing
    Go to the top of the column, and drop
      badge: move 1 of 1, highlight: column
      line at 40
      dropped on column
      left project
    Inbox: Paint the shed
    Column: Fix the gate, Buy nails
    """
}

fn Board.drag(edit self, source: Str, cards: [Text], onto: Point, keys: Keys = Keys {}) {
  @pick_up(source, cards)
  @point_at(onto, Clock.monotonic(), keys)
  @deliver(@session.drop())
}

test "a card that's copied within the column is left behind" with Console = FakeStdout.new() {
  on_column = Point { x: 300.0, y: 100.0 }
  var board = Board { inbox: ["Fix the gate"], column: ["Buy nails"], is_project_open: true }
  board.drag("column", ["Buy nails"], on_column, Keys { control: true })
  expect board.column == ["Buy nails"]
  expect Console.out.utf8_lossy().ends_with("  left behind: Buy nails\n")

  board.drag("inbox", ["Fix the gate"], on_column)
  expect board.column == ["Buy nails", "Fix the gate"] and board.inbox == []
}

type Card = nails | gate | shed
type Source = inbox | column

table Spot | x: F64 | y: F64 {
  notes    | 100.0  | 100.0
  top      | 300.0  | 50.0
  bottom   | 300.0  | 300.0
}

test "after any drags, the column repeats no card and none is lost" (
  drags: List<(Source, List<Card>, Spot, Keys)>,
) with Console = FakeStdout.new() {
  all: List<Text> = ["gate", "nails", "shed"]
  var board = Board { inbox: all, column: [], is_project_open: true }
  for (source, chosen, spot, keys) in drags {
    showing = if source == :inbox { board.inbox } else { board.column }
    cards = showing.filter(card => chosen.any(each => each.name == card))
    board.drag(source.name, cards, Point { x: spot.x, y: spot.y }, keys)
    expect Set.of(board.column).size == board.column.size
    expect Set.of(board.inbox + board.column) == Set.of(all)
  }
}
