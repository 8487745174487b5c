import ./terms { Terms }

fn terms_of(format: Str, effects: [Effect]) -> Terms { Terms { format, effects } }

fn file(id: Str, effects: [Effect]) -> Item { Item { id, offers: [terms_of("file", effects)] } }

fn folder(id: Str, effects: [Effect]) -> Target {
  Target { id, accepts: [terms_of("file", effects)] }
}

const note = Item { id: "note", offers: [terms_of("text/plain", [:copy, :move])] }

fn outcome(items: [Item], path: [Target], wanted: Effect? = none) -> Text {
  agreement = negotiate(Payload { source: "disk", items }, path, wanted) else return "refused"
  parts = agreement.deliveries.map(delivery => "{delivery.item} as {delivery.format}")
  "{agreement.effect} to {agreement.target}: {parts.join(", ")}"
}

test "the innermost willing target wins" {
  path = [
    folder("desk", [:copy]),
    folder("tray", [:copy]),
    folder("dock", [:link]),
    Target { id: "label" },
  ]
  expect outcome([file("a", [:copy])], path) == "copy to tray: a as file"
}

test "a drop needs an item and a target that takes it" {
  expect outcome([], [Target { ..folder("tray", [:copy]), needs_all: each(false, true) }])
    == "refused"
  expect outcome([note], []) == "refused"
  expect outcome([note], [folder("tray", [:copy])]) == "refused"
}

test "an effect that's asked for is never swapped for another" {
  items = [file("a", [:copy, :move, :link])]
  path = [folder("desk", [:move, :copy]), folder("bin", [:move])]
  expect outcome(items, path, :move) == "move to bin: a as file"
  expect outcome(items, path, :copy) == "copy to desk: a as file"
  expect outcome(items, path, :link) == "refused"
}

test "with no keys, the effect is the target's favorite for the format on offer" {
  editor = Target {
    id: "editor",
    accepts: [terms_of("file", [:copy]), terms_of("text/plain", [:move, :copy])],
  }

  expect outcome([note], [editor]) == "move to editor: note as text/plain"
}

test "copying everything beats moving part of it" {
  items = [file("a", [:copy, :move]), file("locked", [:copy])]
  path = [folder("tray", [:move, :copy])]
  expect outcome(items, path) == "copy to tray: a as file, locked as file"
  expect outcome(items, path, :move) == "move to tray: a as file"
}

test "a target that needs all of a payload lets a part pass outward" {
  path = [folder("desk", [:move, :copy]), Target { ..folder("tray", [:copy]), needs_all: true }]
  expect outcome([file("a", [:copy, :move]), note], path) == "move to desk: a as file"
  expect outcome([file("a", [:copy, :move])], path) == "copy to tray: a as file"
}

test "the target's order picks the format, and then the source's" {
  offers = ["text/plain", "image/png", "image/gif"].map(format => terms_of(format, [:copy]))
  page = Target { id: "page", accepts: [terms_of("image/*", [:copy]), terms_of("*/*", [:copy])] }
  expect outcome([Item { id: "logo", offers }, note], [page])
    == "copy to page: logo as image/png, note as text/plain"
}

test "an item isn't moved in a format that's only offered for copying" {
  card = Item { id: "card", offers: [terms_of("card", [:move]), terms_of("text/plain", [:copy])] }
  editor = Target { id: "editor", accepts: [terms_of("text/plain", [:move, :copy])] }
  expect outcome([card], [editor]) == "copy to editor: card as text/plain"
  expect outcome([card], [editor], :move) == "refused"
}
