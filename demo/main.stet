// A program that uses the package. Two cards are dragged from an inbox to a project's tab, which
// opens to show a column. They're dropped there, but the column only has room for one.

import dragdrop { Item, Keys, Notice, Payload, Point, Rect, Request, Scene, Session, Target, Terms }

const column_limit = 1

type Board {
  inbox: List<Text>,
  column: List<Text> = [],
  is_project_open: Bool = false,
  session: Session = Session.new(),
}

fn Board.scene(self) -> Scene {
  var scene = Scene.new()
  notes = Target { id: "notes", accepts: [Terms { format: "text/*", effects: [:move, :copy] }] }
  scene.add(notes, Rect { x: 0.0, y: 0.0, width: 200.0, height: 400.0 })

  project = Target { id: "project", opens: not @is_project_open }
  scene.add(project, Rect { x: 200.0, y: 0.0, width: 200.0, height: 400.0 })

  if @is_project_open {
    column = Target { id: "column", accepts: [Terms { format: "card", effects: [:move, :copy] }] }
    scene.add(column, Rect { x: 210.0, y: 40.0, width: 180.0, height: 350.0 }, inside: "project")
  }

  scene
}

fn Board.pick_up_inbox(edit self) {
  // A card's text isn't the whole card, so it can only be copied.
  offers: List<Terms> = [
    Terms { format: "card", effects: [:move, :copy] },
    Terms { format: "text/plain", effects: [:copy] },
  ]

  items = @inbox.map(card => Item { id: card, offers })
  @deliver(@session.start(Payload { source: "inbox", items }))
}

fn Board.point_at(edit self, pointer: Point, now: MonotonicTime, keys: Keys = Keys {}) {
  @deliver(@session.update(@scene(), pointer, keys, now))
  feedback = @session.feedback()
  badge = match feedback.badge {
    :hidden => "hidden"
    :refused => "no entry"
    :allowed(effect, taken, offered) => "{effect} {taken} of {offered}"
  }

  Console.print("  badge: {badge}, highlight: {feedback.highlight else "nothing"}")
}

fn Board.deliver(edit self, notices: [Notice]) {
  for notice in notices {
    match notice {
      :entered(target) => Console.print("  entered {target}")
      :left(target) => Console.print("  left {target}")
      :dropped(target) => Console.print("  dropped on {target}")
      :open(target) => {
        Console.print("  opened {target}")
        @is_project_open = true
      }
      :reorder(_, _, _) => {}  // None of these targets is a list.
      // allow(may-not-terminate): answering a request never leads to another fetch.
      :fetch(request) => @deliver(@receive(request))
      :remove(_, item) => @inbox.retain(card => card != item)
      :finished(outcome) => Console.print("  left behind: {outcome.left_behind.join(", ")}")
    }
  }
}

// A real target may answer much later, once the data has arrived and been saved.
fn Board.receive(edit self, request: Request) -> List<Notice> {
  if @column.size == column_limit { return @session.decline(request) }
  @column.push(request.item)
  @session.confirm(request)
}

fn main() {
  var board = Board { inbox: ["Fix the gate", "Paint the shed"] }
  on_notes = Point { x: 100.0, y: 100.0 }
  on_tab = Point { x: 300.0, y: 20.0 }
  on_column = Point { x: 300.0, y: 100.0 }
  began = Clock.monotonic()

  Console.print("Drag both cards over the notes")
  board.pick_up_inbox()
  board.point_at(on_notes, began)

  Console.print("Pause on the project's tab")
  board.point_at(on_tab, began + 1s)
  if board.session.wake_at() is some(time) { board.point_at(on_tab, time) }

  Console.print("Go to the column, holding Control")
  board.point_at(on_column, began + 2s, Keys { control: true })

  Console.print("Let go of Control, and drop")
  board.point_at(on_column, began + 3s)
  board.deliver(board.session.drop())

  Console.print("Inbox: {board.inbox.join(", ")}")
  Console.print("Column: {board.column.join(", ")}")
}
