// What a target states about itself.

import ./terms { Terms }

pub data Target {
  id: Text,
  // The formats that it takes, best first, each with its effects, best first.
  accepts: List<Terms> = [],
  // Whether it refuses a payload that it can only take part of.
  needs_all: Bool = false,
  // Whether it's a closed container, such as a folder or a tab, that a pause should open.
  opens: Bool = false,
}
