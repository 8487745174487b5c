fn path(ids: Str) -> List<Target> { ids.words().map(id => Target { id }) }

test "targets are left from the inside out, and then entered from the outside in" {
  var hover = Hover.new()
  expect hover.move_to(path("a b c")) == [:entered("a"), :entered("b"), :entered("c")]
  expect hover.move_to(path("a b c")) == []
  expect hover.move_to(path("a d e")) == [:left("c"), :left("b"), :entered("d"), :entered("e")]
}

test "only the winner hears of the drop" {
  var hover = Hover.new()
  _ = hover.move_to(path("a b c"))
  expect hover.end("b") == [:left("c"), :dropped("b"), :left("a")]
}
