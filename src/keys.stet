// Which effect the modifier keys ask for.

import ./terms { Effect }

// On a Mac, `alt` is Option and `meta` is Command.
pub data Keys { shift: Bool = false, control: Bool = false, alt: Bool = false, meta: Bool = false }

// `pc` is the convention of Windows, which Linux desktops mostly share.
pub type Convention = pc | mac

// Returns none if the keys leave the choice to the target.
pub fn Keys.wanted_effect(self, convention: Convention) -> Effect? {
  match convention {
    :pc => pc_effect(@control, @shift, @alt)
    :mac => mac_effect(@alt, @meta)
  }
}

table pc_effect(control: Bool, shift: Bool, alt: Bool) -> Effect? {
  true  | true  | _     => :link
  true  | false | _     => :copy
  false | true  | _     => :move
  false | false | true  => :link
  false | false | false => none
}

table mac_effect(option: Bool, command: Bool) -> Effect? {
  true  | true  => :link
  true  | false => :copy
  false | true  => :move
  false | false => none
}
