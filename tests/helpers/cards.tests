// Lists of cards for the tests to drag between. A list is both a source and a target.

import dragdrop { Item, Layout, Place, Rect, Row, Scene, Target, Terms }
import ./gestures { Spot, at_height }

const cards: List<Terms> = [Terms { format: "card", effects: [:move, :copy] }]

pub fn card(id: Str) -> Item { Item { id, offers: cards } }

pub fn card_in(homes: Str, id: Str) -> Item { Item { ..card(id), homes: ids(homes) } }

pub fn list(id: Str) -> Target { Target { id, accepts: cards } }

pub const square = Rect { x: 0.0, y: 0.0, width: 400.0, height: 400.0 }

pub fn ids(words: Str) -> List<Text> { words.words().map(word => "{word}") }

pub fn cards_called(words: Str) -> List<Item> { words.words().map(id => card(id)) }

// Rows that are 20 high, and run down from y = 0.
pub fn column(words: Str) -> Layout {
  var rows = List<Row>()
  for at, id in ids(words) {
    rows.push(Row { id, bounds: Rect { ..square, y: F64(at * 20), height: 20.0 } })
  }

  Layout { direction: :down, rows }
}

pub fn scene_with(id: Str, rows: Str) -> Scene {
  var scene = Scene.new()
  scene.add(list(id), square, list: column(rows))
  scene
}

pub fn in_list(id: Str, rows: Str, y: F64) -> Spot { at_height(scene_with(id, rows), y) }

// Puts these items together at a place, and takes out any rows that they already had.
pub fn put_at(rows: [Text], items: [Text], place: Place) -> List<Text> {
  at = match place {
    :before(row) => rows.find(row) else panic("a place names a row")
    :end => rows.size
  }

  rows[..at].filter(id => not items.has(id)) + items + rows[at..].filter(id => not items.has(id))
}
