// Compares a session with a slow model that tries every pairing, in small generated worlds.

import dragdrop { Effect, Item, Keys, Point, Rect, Scene, Session, Target, Terms }
import sim
import ../helpers/gestures { picked_up, requests_in }

// A pane covers whole cells of a grid. Its columns are consecutive, and so are its rows.
data Pane { target: Target, columns: List<Int>, rows: List<Int>, lineage: List<Int> }

// One way to hand over an item. A lower rank is preferred.
data Pairing { item: Text, format: Text, effect: Effect, rank: (Int, Int, Int) }

// Each pattern, with the formats on offer that it covers.
const patterns: List<(Text, List<Text>)> = [
  ("text/plain", ["text/plain"]),
  ("image/png", ["image/png"]),
  ("image/*", ["image/png", "image/gif"]),
  ("*/*", ["text/plain", "image/png", "image/gif"]),
]

fn some_terms(formats: [Text]) -> List<Terms> {
  List.filled_by(Sim.below(4), _ => Terms {
    format: formats[Sim.below(formats.size)],
    effects: List.filled_by(Sim.below(4), _ => Effect.all[Sim.below(3)]),
  })
}

fn some_lines() -> List<Int> {
  first = Sim.below(3)
  List.filled_by(5 - Sim.below(3) - first, offset => first + offset)
}

fn some_panes(count: Int) -> List<Pane> {
  var panes = List<Pane>()
  for number in 0..count {
    accepts = some_terms(patterns.map(pattern => pattern.0))
    target = Target { id: "{number}", accepts, needs_all: Sim.below(4) == 3 }
    ancestors: List<Int> = panes.get(Sim.below(number + 1))?.lineage else []
    panes.push(Pane {
      target,
      columns: some_lines(),
      rows: some_lines(),
      lineage: ancestors + [number],
    })
  }

  panes
}

fn some_items(count: Int) -> List<Item> {
  List.filled_by(count, number => Item {
    id: "item {number}",
    offers: some_terms(["text/plain", "image/png", "image/gif"]),
    own_targets: ["{20 - Sim.below(21)}"],
    homes: List.filled_by(Sim.below(3), _ => "{Sim.below(8)}"),
  })
}

fn scene_of(panes: [Pane]) -> Scene {
  var scene = Scene.new()
  for pane in panes {
    parent = pane.lineage.get(pane.lineage.size - 2).map(number => "{number}")
    bounds = Rect {
      x: F64(pane.columns[0]),
      y: F64(pane.rows[0]),
      width: F64(pane.columns.size),
      height: F64(pane.rows.size),
    }

    scene.add(pane.target, bounds, inside: parent)
  }

  scene
}

// Panes are painted in the order of their lineages, and the pointer is on the last one painted.
fn model_path(panes: [Pane], items: [Item], x: Int, y: Int) -> List<Target> {
  showing =
    panes.filter(pane => pane.lineage.all(at => panes[at].columns.has(x) and panes[at].rows.has(y)))
  top = showing.max_by(pane => pane.lineage) else return []
  var path = List<Target>()
  for at in top.lineage {
    if items.any(item => item.own_targets.has("{at}")) { break }
    path.push(panes[at].target)
  }

  path
}

fn pairings(target: Target, item: Item) -> List<Pairing> {
  var found = List<Pairing>()
  for i, terms in target.accepts {
    for j, effect in terms.effects {
      for k, offer in item.offers {
        is_covered =
          patterns.any(((name, formats)) => name == terms.format and formats.has(offer.format))
        if is_covered and offer.effects.has(effect) {
          found.push(Pairing { item: item.id, format: offer.format, effect, rank: (i, j, k) })
        }
      }
    }
  }

  found
}

// What the target would be given, which is nothing if it's unwilling.
fn model_deal(target: Target, items: [Item], wanted: Effect?) -> List<Pairing> {
  deals = Effect.all
    .filter(effect => effect == (wanted else effect))
    .map(
      effect => items.filter_map(
        item => copy pairings(target, item).first_where(p => p.effect == effect)
      )
    )
    .filter(deal => deal.size >= if target.needs_all { items.size } else { 1 })
  deals.min_by(deal => (-deal.size, deal.map(pairing => pairing.rank).sorted())) else []
}

fn model_fetches(path: [Target], source: Text, items: [Item], wanted: Effect?) -> List<Text> {
  winner = path.last_where(target => model_deal(target, items, wanted).size > 0) else return []
  at_home = items.filter(item => (item.homes + [source]).has(winner.id)).map(item => item.id)
  model_deal(winner, items, wanted)
    .filter(p => p.effect != :move or not at_home.has(p.item))
    .map(p => "{p.effect} {p.item} to {winner.id} as {p.format}")
}

type PaneCount = Int where 1 <= it <= 8
type ItemCount = Int where 1 <= it <= 3

// How many items are added after a move, before the next one or the drop.
type AddedCount = Int where 0 <= it <= 2
type Column = Int where 0 <= it <= 5
type Row = Int where 0 <= it <= 5

// Every pane covers this row, so a move that names no other is likely to reach deep into the scene.
const middle_row: Row = 2

test "a drag enters, shows and fetches what the model does" (
  pane_count: PaneCount,
  item_count: ItemCount,
  moves: List<(Column, Row?, Effect?, AddedCount)>,
) {
  panes = some_panes(pane_count)
  var items = some_items(item_count + Sim.below(4)), spare = items.split_off(item_count)
  source = "{11 - Sim.below(12)}"
  var session = picked_up(source, items), entered = List<Text>(), expected = List<Text>()
  for (x, row, wanted, added_count) in moves {
    y = row else middle_row
    keys = Keys { control: wanted == :copy, shift: wanted == :move, alt: wanted == :link }
    for notice in session.update(
      scene_of(panes),
      Point { x: F64(x), y: F64(y) },
      keys,
      Clock.monotonic(),
    ) {
      if notice is :entered(id) { entered.push(id) }
      if notice is :left(id) { expect entered.pop() == id }
    }

    path = model_path(panes, items, x, y)
    expect entered == path.map(target => target.id)
    expected = model_fetches(path, source, items, wanted)

    for _ in 0..added_count {
      item = spare.pop() else break
      session.add_item(item)
      items.push(item)
      expected = model_fetches(model_path(panes, items, x, y), source, items, wanted)
      expect_drop(session, expected, items.size)
    }
  }

  expect_drop(session, expected, items.size)
}

fn expect_drop(take session: Session, expected: [Text], offered: Size) {
  shown = session.feedback()
  requests = requests_in(session.drop())
  expect requests.map(r => "{r.effect} {r.item} to {r.target} as {r.format}") == expected
  expect shown.highlight == requests.first()?.target
  expect shown.badge == match requests.first() {
    some(first) => :allowed(first.effect, requests.size, offered)
    none => :refused
  }
}
