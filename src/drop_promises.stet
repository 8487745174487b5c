// The definitions behind `Session.drop`'s claims, in the order in which it makes them.

part of dragdrop

// As many items are fetched or reordered as the badge shows, with its effect, target and place.
spec fn does_as_shown(notices: [Notice], shown: Feedback) -> Bool {
  requests = fetches(notices)
  :allowed(effect, taken, _) =
    shown.badge else return requests.is_empty() and only_hovers(notices) and shown.highlight is none
  0 < taken and taken == requests.size + reordered_count(notices) and every request in requests {
    request.effect == effect and request.target == shown.highlight and request.place == shown.place
  }
}

// Each planned request is made and no other, and no item is fetched twice.
spec fn fetches_as_planned(notices: [Notice], before: Session) -> Bool {
  fetches(notices).all_distinct(request => request.item)
    and every request: Request { notices.has(:fetch(request)) == before.has_planned(request) }
}

// Whether this request is part of what has been negotiated for the drag.
spec fn Session.has_planned(self, request: Request) -> Bool {
  @drag is some(drag)
    and drag.prospect.plan() is some(plan)
    and request.transfer == @transfers.next_number
    and request.source == drag.payload.source
    and request.target == plan.target
    and request.effect == plan.effect
    and request.place == drag.prospect.landing?.place()
    and any each in plan.deliveries { each.item == request.item and each.format == request.format }
}

// The rows that the latest update found are reordered, and none of them is fetched.
spec fn reorders_as_planned(notices: [Notice], before: Session, shown: Feedback) -> Bool {
  every notice in notices {
    if notice is :reorder(list, items, place) {
      list == shown.highlight
        and place == shown.place
        and before.drag?.prospect.landing is some(landing)
        and items == lifted(landing.list.ids(), landing.at_home)
        and lands_at(landing.list.ids(), items, place, landing.gap)
        and every request in fetches(notices) { not items.has(request.item) }
    }
  }
}

// A receipt from where an item already lives would remove its only copy.
spec fn moves_nothing_home(notices: [Notice], payload: Payload) -> Bool {
  every request: Request {
    if notices.has(:fetch(request)) and request.effect == :move {
      request.target != request.source and every item in payload.items {
        if item.id == request.item { not item.homes.has(request.target) }
      }
    }
  }
}

// Nothing is taken from where it's still arriving, or two receipts could remove both copies.
spec fn fetches_nothing_arriving(notices: [Notice], payload: Payload, before: Session) -> Bool {
  every request: Request, earlier: Request {
    if notices.has(:fetch(request)) and before.awaits(earlier) and earlier.effect == :move {
      every item in payload.items {
        if item.id == request.item and item.id == earlier.item {
          earlier.target != request.source and not item.homes.has(earlier.target)
        }
      }
    }
  }
}

// The new requests wait beside the earlier ones. If there are none, no transfer changes.
spec fn opens_transfer(notices: [Notice], before: Session, after: Session) -> Bool {
  after.transfers.next_number >= before.transfers.next_number
    and (if fetches(notices).is_empty() { identical(after.transfers, before.transfers) })
    and every request: Request {
      after.awaits(request) == (before.awaits(request) or notices.has(:fetch(request)))
    }
}

// What was tied up still is. The drop adds just its moved items, their own targets, and the targets
// that it's fetching into.
spec fn ties_up_as_planned(before: Session, after: Session) -> Bool {
  was = before.transfers
  now = after.transfers
  if before.drag is some(drag)
      and drag.prospect.plan() is some(plan)
      and not plan.deliveries.is_empty() {
    holds_new_moves(was, now, drag.payload) and every id: Text {
      now.is_leaving(id) == (was.is_leaving(id) or would_leave(id, drag.payload.items, plan))
        and now.is_receiving(id) == (was.is_receiving(id) or would_receive(id, drag.path, plan))
    }
  } else {
    identical(now, was)
  }
}

// `place_for` goes by each drop's own rows and items.
spec fn remembers_landing(notices: [Notice], before: Session, after: Session) -> Bool {
  every number: Int {
    if after.transfers.on_list(number) is some(on_list) and number == before.transfers.next_number {
      identical(some(on_list.landing), before.drag?.prospect.landing)
        and on_list.fetched == fetches(notices).map(request => request.item)
        and on_list.is_unanswered()
    } else {
      identical(after.transfers.on_list(number), before.transfers.on_list(number))
    }
  }
}
