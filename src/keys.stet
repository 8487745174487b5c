// Which effect the modifier keys ask for.

import ./terms { Effect }

// On a Mac, `alt` is Option and `meta` is Command.
pub data Keys { shift: Bool = false, control: Bool = false, alt: Bool = false, meta: Bool = false }

// `pc` is the convention of Windows, which Linux desktops mostly share.
pub type Convention = pc | mac

// Returns none if the keys leave the choice to the target.
pub fn Keys.wanted_effect(self, convention: Convention) -> Effect? {
  spec has_copy_key = if convention == :pc { @control } else { @alt }
  spec has_move_key = if convention == :pc { @shift } else { @meta }
  spec has_link_key = convention == :pc and @alt

  claim (result == :copy) == (has_copy_key and not has_move_key)
  claim (result == :move) == (has_move_key and not has_copy_key)
  claim (result is none) == not (has_copy_key or has_move_key or has_link_key)

  match convention {
    :pc => pc_effect(@control, @shift, @alt)
    :mac => mac_effect(@alt, @meta)
  }
}

table pc_effect(control: Bool, shift: Bool, alt: Bool) -> Effect? {
  true  | true  | _     => :link
  true  | false | _     => :copy
  false | true  | _     => :move
  false | false | true  => :link
  false | false | false => none
}

table mac_effect(option: Bool, command: Bool) -> Effect? {
  true  | true  => :link
  true  | false => :copy
  false | true  => :move
  false | false => none
}
