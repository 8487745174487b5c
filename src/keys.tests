test "on a PC, Control copies, Shift moves, and both or Alt link" {
  expect Keys { control: true }.wanted_effect(:pc) == :copy
  expect Keys { shift: true }.wanted_effect(:pc) == :move
  expect Keys { control: true, shift: true }.wanted_effect(:pc) == :link
  expect Keys { alt: true }.wanted_effect(:pc) == :link
  expect Keys { meta: each(false, true) }.wanted_effect(:pc) is none
}

test "on a PC, Control and Shift each override Alt" {
  expect Keys { control: true, alt: true }.wanted_effect(:pc) == :copy
  expect Keys { shift: true, alt: true }.wanted_effect(:pc) == :move
}

test "on a Mac, Option copies, Command moves, and both link" {
  expect Keys { alt: true }.wanted_effect(:mac) == :copy
  expect Keys { meta: true }.wanted_effect(:mac) == :move
  expect Keys { alt: true, meta: true }.wanted_effect(:mac) == :link
  expect Keys { shift: each(false, true), control: each(false, true) }.wanted_effect(:mac) is none
}
