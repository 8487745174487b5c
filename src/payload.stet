// What a source offers.

import ./terms { Terms }

pub data Item {
  id: Text,
  // The formats that the item comes in, best first.
  offers: List<Terms>,
  // The targets that stand for this item, as a folder's icon does. The drag never reaches them or
  // anything inside them, since removing the original would destroy what had just been received.
  own_targets: List<Text> = [],
}

// The items that are dragged together, and the id of the source that holds them.
pub data Payload { source: Text, items: List<Item> }
