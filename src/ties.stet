// What the unfinished transfers tie up, so that a later drag can't undo or destroy their work.
//
// A target is *leaving* if it stands for an item that's being moved, and *receiving* if something
// is on its way into it. An unanswered move *holds* its item's id at each location that the item is
// coming from or going to, which are its source, its homes and the move's target.

part of transfers

// One transfer's share of that, which is settled at its drop.
pub data Ties {
  leaving: Set<Text>,
  receiving: Set<Text>,
  // For a move, the homes of each item that named any.
  homes: Map<Text, List<Text>>,
}

// `path` has the targets that the drag reached, from the outermost inward.
pub fn Ties.new(items: [Item], path: [Target], plan: Agreement) -> Ties {
  proved require has_distinct_ids(items) and any target in path { target.id == plan.target }
  claim never panics
  claim every id: Text { result.leaving.has(id) == would_leave(id, items, plan) }
  claim every id: Text { result.receiving.has(id) == would_receive(id, path, plan) }
  claim if plan.effect == :move { has_homes(result.homes, items) }

  depth = path.find_where(target => target.id == plan.target) else panic("a plan is for the path")
  receiving = Set.of(path[..=depth].map(target => target.id))
  if plan.effect != :move { return Ties { leaving: Set(), receiving, homes: Map() } }

  delivered = Set.of(plan.deliveries.map(delivery => delivery.item))
  var leaving = Set<Text>()
  for item in items {
    if delivered.has(item.id) { leaving.extend(item.own_targets) }
  }

  Ties { leaving, receiving, homes: named_homes(items) }
}

fn named_homes(items: [Item]) -> Map<Text, List<Text>> {
  proved require has_distinct_ids(items)
  claim has_homes(result, items)

  var homes = Map<Text, List<Text>>()
  for item in items {
    if not item.homes.is_empty() { homes[item.id] = item.homes }
  }

  homes
}

pub fn Transfers.is_leaving(self, target: Text) -> Bool {
  @open.any((_, transfer) => transfer.ties.leaving.has(target))
}

pub fn Transfers.is_receiving(self, target: Text) -> Bool {
  @open.any((_, transfer) => transfer.ties.receiving.has(target))
}

// Two moves of one item would leave it in two places and remove it twice. If the second took it
// back from its new place, they would remove it from both.
pub fn Transfers.is_still_moving(self, item: Item, source: Text) -> Bool {
  claim result == @holds_item(item, source)

  not @open.is_empty() and is_held(item, source, @holds_on(Set.of([item.id])))
}

// A folder could be fetched without what's on its way there, and then be removed with it.
pub fn Transfers.is_still_receiving(self, item: Item) -> Bool {
  item.own_targets.any(id => @is_receiving(id))
}

// Asks both questions about each item, but reads the waiting requests only once.
pub fn Transfers.check_not_tied_up(self, payload: Payload) fails StartError {
  claim succeeds == not @ties_up_any(payload)

  if @open.is_empty() { return }

  holds = @holds_on(Set.of(payload.items.map(item => item.id)))
  for item in payload.items {
    if is_held(item, payload.source, holds) { fail :still_moving(item.id) }
  }

  for item in payload.items {
    if @is_still_receiving(item) { fail :still_receiving(item.id) }
  }
}

// An item's id, and a location at which it's held.
type Hold = (Text, Text)

fn is_held(item: Item, source: Text, holds: Set<Hold>) -> Bool {
  holds.has((item.id, source)) or item.homes.any(home => holds.has((item.id, home)))
}

fn Transfers.holds_on(self, ids: Set<Text>) -> Set<Hold> {
  claim every id: Text, location: Text {
    result.has((id, location)) == (ids.has(id) and @holds(id, location))
  }

  var holds = Set<Hold>()
  for _, transfer in @open {
    invariant every id: Text, location: Text {
      holds.has((id, location))
        == (ids.has(id)
          and any number, seen in @open { not _rest.has(number) and seen.holds(id, location) })
    }

    transfer.add_holds_on(ids, edit holds)
  }

  holds
}

fn Transfer.add_holds_on(self, ids: Set<Text>, edit holds: Set<Hold>) {
  claim every id: Text, location: Text {
    holds.has((id, location))
      == ((old holds).has((id, location)) or (ids.has(id) and @holds(id, location)))
  }

  for request in @awaited {
    invariant every id: Text, location: Text {
      holds.has((id, location))
        == ((old holds).has((id, location))
          or (ids.has(id) and any seen in @awaited {
            not _rest.has(seen) and seen.item == id and @ties.holds_for(seen, location)
          }))
    }

    if request.effect != :move or not ids.has(request.item) { continue }
    holds.put((request.item, request.source))
    holds.put((request.item, request.target))
    if @ties.homes.get(request.item) is some(homes) {
      holds.extend(homes.map(home => (request.item, home)))
    }
  }
}

// The claims above are written in terms of these definitions.

// Whether the plan moves an item that this target stands for.
pub spec fn would_leave(id: Text, items: [Item], plan: Agreement) -> Bool {
  plan.effect == :move and any item in items {
    item.own_targets.has(id) and any delivery in plan.deliveries { delivery.item == item.id }
  }
}

// Whether this is the plan's target, or one around it.
pub spec fn would_receive(id: Text, path: [Target], plan: Agreement) -> Bool {
  any depth in 0..path.size {
    path[depth].id == id and every outer in 0..depth { path[outer].id != plan.target }
  }
}

spec fn has_homes(homes: Map<Text, List<Text>>, items: [Item]) -> Bool {
  every item in items {
    if homes.get(item.id) is some(named) { named == item.homes } else { item.homes.is_empty() }
  }
}

pub spec fn Transfers.ties_up_any(self, payload: Payload) -> Bool {
  any item in payload.items { @ties_up(item, payload.source) }
}

pub spec fn Transfers.ties_up(self, item: Item, source: Text) -> Bool {
  @holds_item(item, source) or any id in item.own_targets { @is_receiving(id) }
}

spec fn Transfers.holds_item(self, item: Item, source: Text) -> Bool {
  @holds(item.id, source) or any home in item.homes { @holds(item.id, home) }
}

spec fn Transfers.holds(self, id: Text, location: Text) -> Bool {
  any _, transfer in @open { transfer.holds(id, location) }
}

spec fn Transfer.holds(self, id: Text, location: Text) -> Bool {
  any request in @awaited { request.item == id and @ties.holds_for(request, location) }
}

// Whether this request is an unanswered move, for which its item is held at this location.
pub spec fn Transfers.holds_for(self, request: Request, location: Text) -> Bool {
  claim if result { @holds(request.item, location) }

  @open.get(request.transfer) is some(transfer)
    and transfer.awaited.has(request)
    and transfer.ties.holds_for(request, location)
}

spec fn Ties.holds_for(self, request: Request, location: Text) -> Bool {
  request.effect == :move
    and (location == request.target
      or location == request.source
      or (@homes.get(request.item) is some(homes) and homes.has(location)))
}

// Each new move holds its item at just its target, source and homes, and the earlier ones are as
// they were.
pub spec fn holds_new_moves(before: Transfers, after: Transfers, payload: Payload) -> Bool {
  every request: Request, location: Text {
    if after.awaits(request) and not before.awaits(request) {
      every item in payload.items {
        if item.id == request.item {
          after.holds_for(request, location)
            == (request.effect == :move
              and (location == request.target
                or location == payload.source
                or item.homes.has(location)))
        }
      }
    } else {
      after.holds_for(request, location) == before.holds_for(request, location)
    }
  }
}

// Each transfer that's still open has the ties that it had before.
pub spec fn keeps_ties(before: Transfers, after: Transfers) -> Bool {
  every number, transfer in after.open {
    before.open.get(number) is some(earlier) and identical(transfer.ties, earlier.ties)
  }
}

// An item that isn't tied up isn't on its way to its source, or to one of its homes.
pub proof fn free_means_not_arriving(transfers: Transfers, payload: Payload) {
  require not transfers.ties_up_any(payload)
  claim every request: Request {
    if transfers.awaits(request) and request.effect == :move {
      every item in payload.items {
        if item.id == request.item {
          request.target != payload.source and not item.homes.has(request.target)
        }
      }
    }
  }
}
