// Works out what a drop would do: its target, its effect, and a format for each item.

import ./payload { Item, Payload, has_distinct_ids }
import ./target { Target }
import ./terms { Effect, Terms, covers }

pub data Delivery { item: Text, format: Text }

// Each item that the target can take is in one of the two lists, in the payload's order.
pub data Agreement {
  target: Text,
  effect: Effect,
  deliveries: List<Delivery>,
  // The items that would be moved to where they already live. A list may reorder them instead.
  at_home: List<Text>,
}

// Finds terms with the innermost willing target of `path`, which runs from the outermost inward.
// `wanted` is the effect that the user's keys ask for.
pub fn negotiate(payload: Payload, path: [Target], wanted: Effect?) -> Agreement? {
  claim (result is none) == every target in path { not is_willing(target, payload.items, wanted) }
  claim if result is some(agreement) {
    any depth in 0..path.size {
      is_agreed(agreement, path[depth], payload, wanted)
        and are_unwilling_inside(path, depth, payload.items, wanted)
    }
  }

  for target in reverse path {
    effect = choose_effect(target, payload.items, wanted) else continue

    // It wins even with no deliveries, since someone who puts items back doesn't want them to go to
    // the target around their home.
    return Agreement {
      target: target.id,
      effect,
      deliveries: deliveries(target, payload, effect),
      at_home: if effect == :move { items_at_home(target, payload) } else { [] },
    }
  }

  none
}

fn choose_effect(target: Target, items: [Item], wanted: Effect?) -> Effect? {
  claim (result is not none) == is_willing(target, items, wanted)
  claim if result is some(effect) { is_possible(target, items, wanted, effect) }
  claim if result is some(effect) and wanted is none { is_best_effect(target, items, effect) }

  // An effect is a candidate once for each format that lists it, but its items are counted once.
  candidates = shared_effects(target, items).filter(effect => wanted is none or wanted == effect)
  taken = Effect.all.map(effect => if candidates.has(effect) {
    count_taken(target, items, effect)
  } else {
    0
  })

  // Leaving fewer items behind comes first, and the target's preference settles a tie.
  best = try candidates.max_by(effect => taken[Int(effect)])
  if target.needs_all and taken[Int(best)] < items.size { none } else { best }
}

// The effects with which the target can take some item, in the target's order.
fn shared_effects(target: Target, items: [Item]) -> List<Effect> {
  claim every effect: Effect {
    result.has(effect) == any item in items { can_take(target, item, effect) }
  }

  claim result == target.accepts.flat_map(terms => shared_in(terms, items))

  var effects = List<Effect>()
  for at, terms in target.accepts {
    invariant every effect: Effect {
      effects.has(effect) == any seen in target.accepts[..at] { is_shared(seen, items, effect) }
    }

    // An effect that's preferred for files has no say in a drop of text.
    effects += terms.effects.filter(effect => is_offered(items, terms.format, effect))
  }

  effects
}

fn is_offered(items: [Item], pattern: Str, effect: Effect) -> Bool {
  claim result == any item in items { offers(item, pattern, effect) }

  items.any(item => offered_format(item, pattern, effect) is not none)
}

fn count_taken(target: Target, items: [Item], effect: Effect) -> Int {
  claim result == taken_with(target, items, effect)
  claim (result == items.size) == every item in items { can_take(target, item, effect) }

  items.count(item => choose_format(target, item, effect) is not none)
}

fn deliveries(target: Target, payload: Payload, effect: Effect) -> List<Delivery> {
  claim delivers(result, target, payload, effect)
  claim if has_distinct_ids(payload.items) { has_no_repeats(result) }

  payload.items.filter_map(item => {
    if effect == :move and payload.is_home(item, target.id) { return none }
    Delivery { item: item.id, format: try choose_format(target, item, effect) }
  })
}

fn items_at_home(target: Target, payload: Payload) -> List<Text> {
  payload.items.filter_map(item => {
    if not payload.is_home(item, target.id) or choose_format(target, item, :move) is none {
      return none
    }

    copy item.id
  })
}

// The target's order decides, and the source's order settles what a wildcard leaves open.
fn choose_format(target: Target, item: Item, effect: Effect) -> Str? {
  claim (result is not none) == can_take(target, item, effect)
  claim if result is some(format) { both_allow(target, item, format, effect) }
  claim result == best_format(target, item, effect)

  for terms in target.accepts {
    if terms.effects.has(effect) and offered_format(item, terms.format, effect) is some(format) {
      return format
    }
  }

  none
}

fn offered_format(item: Item, pattern: Str, effect: Effect) -> Str? {
  claim result == first_offer(item, pattern, effect)

  for offer in item.offers {
    if offer.effects.has(effect) and covers(pattern, offer.format) { return offer.format }
  }

  none
}

// The claims above are written in terms of these definitions.

pub spec fn is_willing(target: Target, items: [Item], wanted: Effect?) -> Bool {
  is_possible(target, items, wanted, :copy)
    or is_possible(target, items, wanted, :move)
    or is_possible(target, items, wanted, :link)
}

spec fn are_unwilling_inside(path: [Target], depth: Size, items: [Item], wanted: Effect?) -> Bool {
  every inner in depth + 1..path.size { not is_willing(path[inner], items, wanted) }
}

pub spec fn is_agreed(
  agreement: Agreement,
  target: Target,
  payload: Payload,
  wanted: Effect?,
) -> Bool {
  agreement.target == target.id
    and is_chosen(target, payload.items, wanted, agreement.effect)
    and (every id: Text {
      agreement.at_home.has(id) == (agreement.effect == :move and is_at_home(target, payload, id))
    })
    and delivers(agreement.deliveries, target, payload, agreement.effect)
    and if has_distinct_ids(payload.items) {
      has_no_repeats(agreement.deliveries)
        and every each in agreement.deliveries { not agreement.at_home.has(each.item) }
    }
}

pub spec fn has_no_repeats(list: [Delivery]) -> Bool {
  list.all_distinct(delivery => delivery.item)
}

spec fn is_chosen(target: Target, items: [Item], wanted: Effect?, effect: Effect) -> Bool {
  is_possible(target, items, wanted, effect)
    and (wanted is not none or is_best_effect(target, items, effect))
}

spec fn is_possible(target: Target, items: [Item], wanted: Effect?, effect: Effect) -> Bool {
  (wanted is none or wanted == effect)
    and (any item in items { can_take(target, item, effect) })
    and (not target.needs_all or every item in items { can_take(target, item, effect) })
}

// Everything that's delivered is allowed, and every item that should be delivered is.
spec fn delivers(list: [Delivery], target: Target, payload: Payload, effect: Effect) -> Bool {
  (every delivery in list {
    any item in payload.items {
      item.id == delivery.item
        and is_sent(target, payload, item, effect)
        and both_allow(target, item, delivery.format, effect)
        and delivery.format == best_format(target, item, effect)
    }
  })
    and every item in payload.items {
      if is_sent(target, payload, item, effect) {
        any delivery in list { delivery.item == item.id }
      }
    }
}

spec fn is_sent(target: Target, payload: Payload, item: Item, effect: Effect) -> Bool {
  can_take(target, item, effect)
    and (effect != :move or (target.id != payload.source and not item.homes.has(target.id)))
}

// The target could take this item by move, if it didn't already live there.
spec fn is_at_home(target: Target, payload: Payload, id: Text) -> Bool {
  any item in payload.items {
    item.id == id
      and can_take(target, item, :move)
      and (target.id == payload.source or item.homes.has(target.id))
  }
}

// No effect takes more items, and any that the target lists earlier for these items takes fewer.
spec fn is_best_effect(target: Target, items: [Item], effect: Effect) -> Bool {
  taken = taken_with(target, items, effect)
  listed = target.accepts.flat_map(terms => shared_in(terms, items))
  (every other: Effect { taken_with(target, items, other) <= taken })
    and listed.first_where(other => taken_with(target, items, other) == taken) == effect
}

spec fn taken_with(target: Target, items: [Item], effect: Effect) -> Int {
  items.count(item => can_take(target, item, effect))
}

spec fn shared_in(terms: Terms, items: [Item]) -> [Effect] {
  terms.effects.filter(effect => any item in items { offers(item, terms.format, effect) })
}

// The source's first offer that meets the first of the target's terms that any offer meets.
spec fn best_format(target: Target, item: Item, effect: Effect) -> Text? {
  terms = try target.accepts.first_where(
    each => each.effects.has(effect) and offers(item, each.format, effect)
  )
  first_offer(item, terms.format, effect)
}

spec fn first_offer(item: Item, pattern: Str, effect: Effect) -> Text? {
  item.offers.first_where(
    offer => offer.effects.has(effect) and covers(pattern, offer.format)
  )?.format
}

spec fn can_take(target: Target, item: Item, effect: Effect) -> Bool {
  any offer in item.offers {
    offer.effects.has(effect) and accepts(target, offer.format, effect)
  }
}

spec fn both_allow(target: Target, item: Item, format: Str, effect: Effect) -> Bool {
  accepts(target, format, effect)
    and any offer in item.offers { offer.format == format and offer.effects.has(effect) }
}

spec fn accepts(target: Target, format: Str, effect: Effect) -> Bool {
  any terms in target.accepts { terms.effects.has(effect) and covers(terms.format, format) }
}

spec fn is_shared(terms: Terms, items: [Item], effect: Effect) -> Bool {
  terms.effects.has(effect) and any item in items { offers(item, terms.format, effect) }
}

spec fn offers(item: Item, pattern: Str, effect: Effect) -> Bool {
  any offer in item.offers { offer.effects.has(effect) and covers(pattern, offer.format) }
}
