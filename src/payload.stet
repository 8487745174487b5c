// What a source offers.

import ./terms { Terms }

pub data Item {
  id: Text,
  // The formats that the item comes in, best first.
  offers: List<Terms>,
  // The targets that stand for this item, as a folder's icon does. The drag never reaches them or
  // anything inside them, since removing the original would destroy what had just been received.
  // List every one that could appear, even if it isn't in the scene at the pick-up.
  own_targets: List<Text> = [],
  // The targets where the item already lives, besides the one that has its source's id. It's never
  // moved to one, since the receipt would remove the only copy. These too count whether or not
  // they're in the scene at the pick-up.
  homes: List<Text> = [],
}

// The items that are dragged together, and the id of the source that holds them.
pub data Payload { source: Text, items: List<Item> }

// Whether one of the payload's items already lives in this target.
pub fn Payload.is_home(self, item: Item, target: Text) -> Bool {
  target == @source or item.homes.has(target)
}

pub type StartError = duplicate_item(Text) | still_moving(Text) | still_receiving(Text)

pub StartError is Shown {
  fn text(self) -> Text {
    match self {
      :duplicate_item(id) => "the payload has two items called {id}"
      :still_moving(id) => "an earlier drop is still moving {id}"
      :still_receiving(id) => "an earlier drop is still putting something in {id}"
    }
  }
}

pub type AddError = no_drag | duplicate_item(Text) | still_moving(Text) | still_receiving(Text)

pub AddError is Shown {
  fn text(self) -> Text {
    match self {
      :no_drag => "there's no drag to add an item to"
      :duplicate_item(id) => "the payload already has an item called {id}"
      :still_moving(id) => "{StartError.still_moving(id)}"
      :still_receiving(id) => "{StartError.still_receiving(id)}"
    }
  }
}

// If two items shared an id, the receipt for one could remove the other.
pub fn check_ids(items: [Item]) fails StartError {
  claim succeeds == has_distinct_ids(items)

  var seen = Set<Text>()
  for item in items {
    if not seen.add(item.id) { fail :duplicate_item(item.id) }
  }
}

pub spec fn has_distinct_ids(items: [Item]) -> Bool { items.all_distinct(item => item.id) }
