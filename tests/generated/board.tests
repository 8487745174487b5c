// Lets a user move cards between lists that hold each id at most once, and that do just what their
// notices say. It knows none of the package's rules, and only checks that every card is kept.

import dragdrop { Item, Notice, Payload, Request, Session }
import ../helpers/cards { card, list, put_at, scene_with }
import ../helpers/gestures { drag, hover, hover_at }

type Card = milk | eggs
type Column = todo | done | later

// A card is picked up from its list, or from another view, which names the list as a home.
type View = its_list | search | recent

// A drop on a list's tab goes into the list. Only one among its rows has a place.
type Part = body | tab | first_row | below_rows

type Board {
  // Each card that's showing, with its list.
  cards: List<(Text, Text)> = [("milk", "todo"), ("eggs", "todo")],
  waiting: List<Request> = [],
  // The requests whose cards have been put in their new lists.
  stored: Set<Request> = Set(),
  session: Session = Session.new(),
}

// The id of a source or a target begins with its list's.
fn list_of(id: Str) -> Text { id.cut(' ').0 }

fn Board.rows_of(self, column: Str) -> List<Text> {
  @cards.filter(((_, place)) => place == column).map(((id, _)) => id)
}

fn Board.deliver(edit self, notices: [Notice]) {
  for notice in notices {
    match notice {
      :fetch(request) => @waiting.push(request)
      :remove(source, item) => @cards.retain(each => each != (item, list_of(source)))
      :reorder(column, items, place) => {
        rows = put_at(@rows_of(column), items, place)
        @cards.retain(each => each.1 != column)
        @cards += rows.map(id => (id, column))
      }
      else => {}
    }
  }
}

// Picks up whichever of these cards are showing in the list, and adds one just before the drop.
fn Board.drag(
  edit self,
  chosen: [Card],
  added: Card?,
  from: Column,
  view: View,
  onto: Column,
  part: Part,
) {
  var source: Text = from.name, homes: List<Text> = ["{from} tab"]
  if view != :its_list {
    source = "{from} {view}"
    homes.push(from.name)
  }

  items = @cards
    .filter(((id, place)) => place == from.name and chosen.any(each => each.name == id))
    .map(((id, _)) => Item { ..card(id), homes })
  _ = @session.start(Payload { source, items }) catch _ { return }
  with_rows = scene_with(onto.name, @rows_of(onto.name).join(" "))
  match part {
    :body => _ = hover(edit @session, [list(onto.name)])
    :tab => _ = hover(edit @session, [list("{onto} tab")])
    :first_row => hover_at(edit @session, with_rows, 0.0)
    :below_rows => hover_at(edit @session, with_rows, 300.0)
  }

  if added is some(extra) and @rows_of(from.name).has(extra.name) {
    @session.add_item(Item { ..card(extra.name), homes }) catch _ {}
  }

  @deliver(@session.drop())
}

// A card shows in its new list, and can be dragged from there, as soon as it's stored.
fn Board.store(edit self, request: Request) {
  if @stored.add(request) { @cards.push_unique((request.item, list_of(request.target))) }
}

fn Board.answer(edit self, at: Int, has_room: Bool) {
  request = @waiting.remove(at)
  if has_room { @store(request) }
  @deliver(if @stored.has(request) { @session.confirm(request) } else { @session.decline(request) })
}

// A position, which wraps around in a shorter list.
type Pick = Int where 0 <= it <= 3

type Step =
  | drag(List<Card>, added: Card?, from: Column, View, onto: Column, Part)
  | store(Pick)
  | confirm(Pick)
  | decline(Pick)

test "after any series of moves, each card is in one list" (steps: List<Step>) {
  var board = Board {}
  for step in steps {
    match step {
      :drag(chosen, added, from, view, onto, part) =>
        board.drag(chosen, added, from, view, onto, part)
      _ if board.waiting.is_empty() => {}
      :store(pick) => board.store(board.waiting[pick % board.waiting.size])
      :confirm(pick) => board.answer(pick % board.waiting.size, has_room: true)
      :decline(pick) => board.answer(pick % board.waiting.size, has_room: false)
    }
  }

  while not board.waiting.is_empty() { board.answer(0, has_room: true) }
  expect board.cards.map(((id, _)) => id).sorted() == ["eggs", "milk"]
}
