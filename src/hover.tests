fn ids(names: Str) -> Set<Text> { Set.of(names.words().map(name => "{name}")) }

test "targets are left from the inside out, and then entered from the outside in" {
  var hover = Hover.new()
  expect hover.move_to(ids("a b c")) == [:entered("a"), :entered("b"), :entered("c")]
  expect hover.move_to(ids("a b c")) == []
  expect hover.move_to(ids("a d e")) == [:left("c"), :left("b"), :entered("d"), :entered("e")]
}

test "only the winner hears of the drop" {
  var hover = Hover.new()
  _ = hover.move_to(ids("a b c"))
  expect hover.end("b") == [:left("c"), :dropped("b"), :left("a")]
}
