// A program that uses the package. Two cards are dragged from an inbox to a project's tab, which
// opens to show a column. They're dropped there, but the column only has room for one. That card is
// then dragged to the top of the column.

import dragdrop {
  Item, Keys, Layout, Notice, Payload, Place, Point, Rect, Request, Row, Scene, Session, Target,
  Terms,
}

const column_limit = 2
const row_height = 30.0

type Board {
  inbox: List<Text>,
  column: List<Text>,
  is_project_open: Bool = false,
  session: Session = Session.new(),
}

fn Board.scene(self) -> Scene {
  var scene = Scene.new()
  notes = Target { id: "notes", accepts: [Terms { format: "text/*", effects: [:move, :copy] }] }
  scene.add(notes, Rect { x: 0.0, y: 0.0, width: 200.0, height: 400.0 })

  project = Target { id: "project", opens: not @is_project_open }
  scene.add(project, Rect { x: 200.0, y: 0.0, width: 200.0, height: 400.0 })

  if @is_project_open {
    column = Target { id: "column", accepts: [Terms { format: "card", effects: [:move, :copy] }] }
    bounds = Rect { x: 210.0, y: 40.0, width: 180.0, height: 350.0 }
    rows = List.filled_by(@column.size, at => Row {
      id: @column[at],
      bounds: Rect { ..bounds, y: bounds.y + F64(at) * row_height, height: row_height },
    })

    scene.add(column, bounds, inside: "project", list: Layout { direction: :down, rows })
  }

  scene
}

// The column has one id as a source and as a target, so it's the home of its own cards.
fn Board.pick_up(edit self, source: Str, cards: [Text]) {
  // A card's text isn't the whole card, so it can only be copied.
  offers: List<Terms> = [
    Terms { format: "card", effects: [:move, :copy] },
    Terms { format: "text/plain", effects: [:copy] },
  ]

  items = cards.map(card => Item { id: card, offers })
  @deliver(@session.start(Payload { source, items }))
}

fn Board.point_at(edit self, pointer: Point, now: MonotonicTime, keys: Keys = Keys {}) {
  @deliver(@session.update(@scene(), pointer, keys, now))
  feedback = @session.feedback()
  badge = match feedback.badge {
    :hidden => "hidden"
    :refused => "no entry"
    :allowed(effect, taken, offered) => "{effect} {taken} of {offered}"
  }

  Console.print("  badge: {badge}, highlight: {feedback.highlight else "nothing"}")
  if feedback.line is some(y) { Console.print("  line at {y}") }
}

fn Board.deliver(edit self, notices: [Notice]) {
  for notice in notices {
    match notice {
      :entered(target) => Console.print("  entered {target}")
      :left(target) => Console.print("  left {target}")
      :dropped(target) => Console.print("  dropped on {target}")
      :open(target) => {
        Console.print("  opened {target}")
        @is_project_open = true
      }
      :reorder(_, cards, place) => {
        lifted = Set.of(cards)
        @column.retain(card => not lifted.has(card))
        @insert(cards, place)
      }
      // allow(may-not-terminate): answering a request never leads to another fetch.
      :fetch(request) => @deliver(@receive(request))
      :remove(_, item) => @inbox.retain(card => card != item)
      :finished(outcome) => Console.print("  left behind: {outcome.left_behind.join(", ")}")
    }
  }
}

fn Board.insert(edit self, cards: [Text], place: Place) {
  at = match place {
    :before(card) => @column.find(card) else panic("a place names one of the column's rows")
    :end => @column.size
  }

  @column = @column[..at] + cards + @column[at..]
}

// A real target may answer much later, once the data has arrived and been saved.
fn Board.receive(edit self, request: Request) -> List<Notice> {
  place = @session.place_for(request, @column) else return @session.decline(request)

  // No two rows of a list may share an id.
  if @column.size == column_limit or @column.has(request.item) { return @session.decline(request) }
  @insert([request.item], place)
  @session.confirm(request)
}

fn main() {
  var board = Board { inbox: ["Fix the gate", "Paint the shed"], column: ["Buy nails"] }
  on_notes = Point { x: 100.0, y: 100.0 }
  on_tab = Point { x: 300.0, y: 20.0 }
  on_column = Point { x: 300.0, y: 100.0 }
  on_first_card = Point { x: 300.0, y: 50.0 }
  began = Clock.monotonic()

  Console.print("Drag both cards over the notes")
  board.pick_up("inbox", board.inbox)
  board.point_at(on_notes, began)

  Console.print("Pause on the project's tab")
  board.point_at(on_tab, began + 1s)
  if board.session.wake_at() is some(time) { board.point_at(on_tab, time) }

  Console.print("Go to the column, holding Control")
  board.point_at(on_column, began + 2s, Keys { control: true })

  Console.print("Let go of Control, and drop")
  board.point_at(on_column, began + 3s)
  board.deliver(board.session.drop())

  Console.print("Pick up the new card, which is already last")
  board.pick_up("column", ["Fix the gate"])
  board.point_at(on_column, began + 4s)

  Console.print("Go to the top of the column, and drop")
  board.point_at(on_first_card, began + 5s)
  board.deliver(board.session.drop())

  Console.print("Inbox: {board.inbox.join(", ")}")
  Console.print("Column: {board.column.join(", ")}")
}
