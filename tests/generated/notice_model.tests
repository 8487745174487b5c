// Makes generated series of calls, with several transfers in flight, and compares every notice and
// its order with a model that keeps all that has happened.

import dragdrop { AddError, Effect, Item, Keys, Notice, Outcome, Payload, Request, Session }
import ../helpers/desktop { file, on_bin, on_label, on_trips, outside, point_at }
import ../helpers/gestures { drag }

// The last is a target too.
type Source = disk | camera | trips

table Selection | items: Str {
  one           | "a"
  other         | "b"
  pair          | "d c"
  several       | "e a f"
}

table Spot | x: F64   | path: Str {
  trips    | on_trips | "window photos trips"
  bin      | on_bin   | "window bin"
  label    | on_label | "window label"
  nowhere  | outside  | ""
}

// How many requests or transfers to count back from the latest.
type Age = Int where 0 <= it <= 5

type Step =
  | drag(Source, Selection, Spot, Effect, is_dropped: Bool)
  | add(Selection)
  | point(Spot, Effect)
  | drop
  | cancel
  | answer(Age, is_received: Bool)
  | abandon(Age)

type Model {
  held: Payload? = none,
  over: List<Text> = [],
  effect: Effect = :move,
  dropped: List<Payload> = [],
  asked: List<Request> = [],
  // Whether each request that's settled was received.
  answers: Map<Request, Bool> = Map(),
}

fn Model.waiting(self) -> List<Request> { @asked.filter(request => not @answers.has(request)) }

fn homes_of(item: Item, source: Text) -> List<Text> { item.homes + [source] }

fn Model.is_moving(self, source: Text, item: Item) -> Bool {
  @waiting()
    .filter(each => each.effect == :move and each.item == item.id)
    .flat_map(each => @homes_at_drop(each) + [each.target])
    .any(place => homes_of(item, source).has(place))
}

fn Model.homes_at_drop(self, request: Request) -> List<Text> {
  payload = @dropped[request.transfer - 1]
  payload.items
    .filter(item => item.id == request.item)
    .flat_map(item => homes_of(item, payload.source))
}

fn Model.refusal_to_add(self, item: Item) -> AddError? {
  payload = @held else return :no_drag
  if payload.items.map(each => each.id).has(item.id) { return :duplicate_item(item.id) }
  if @is_moving(payload.source, item) { :still_moving(item.id) } else { none }
}

fn Model.move_over(edit self, path: [Text], winner: Text? = none) -> List<Notice> {
  before = replace(edit @over, copy path)
  exits = before.reversed().filter(id => not path.has(id))
  exits.map(id => if id == winner { Notice.dropped(id) } else { :left(id) })
    + path.filter(id => not before.has(id)).map(id => Notice.entered(id))
}

fn Model.drop(edit self) -> List<Notice> {
  payload = @held.take() else return @move_over([])
  winner = copy @over.last_where(id => id != "label" and (id != "bin" or @effect == :move))
  target = winner else return @move_over([])
  sent = payload.items
    .filter(item => item.id != "f")
    .filter(item => @effect != :move or not homes_of(item, payload.source).has(target))
  if sent.is_empty() { return @move_over([]) }

  @dropped.push(payload)
  requests = sent.map(item => Request {
    transfer: @dropped.size,
    source: payload.source,
    item: item.id,
    target,
    format: "file",
    effect: @effect,
  })

  @asked += requests
  @move_over([], target) + requests.map(request => Notice.fetch(request))
}

fn Model.answer(edit self, request: Request, is_received: Bool) -> List<Notice> {
  if @answers.has(request) { return [] }
  @answers[request] = is_received

  var notices = List<Notice>()
  if is_received and request.effect == :move { notices.push(:remove(request.source, request.item)) }
  if @waiting().all(other => other.transfer != request.transfer) {
    notices.push(:finished(@outcome(request.transfer)))
  }

  notices
}

fn Model.abandon(edit self, transfer: Int) -> List<Notice> {
  unanswered = @waiting().filter(request => request.transfer == transfer)
  unanswered.flat_map(request => @answer(request, is_received: false))
}

fn Model.outcome(self, transfer: Int) -> Outcome {
  payload = @dropped[transfer - 1]
  received = @asked
    .filter(request => request.transfer == transfer and @answers.get(request) == true)
    .map(request => request.item)
  left_behind = payload.items.map(item => item.id).filter(id => not received.has(id))
  Outcome { transfer, source: payload.source, received, left_behind }
}

// No target can take "f". The camera's "a" and "c" are shown in the window, and so is the "a"
// in "trips". The camera's "b" is the disk's.
fn payload_of(source: Source, selection: Selection) -> Payload {
  items = selection.items.words().map(id => match id {
    "f" => file(id, [])
    "a" | "c" if source == :camera => Item { ..file(id), homes: ["window"] }
    "a" if source == :trips => Item { ..file(id), homes: ["album", "window"] }
    "b" if source == :camera => Item { ..file(id), homes: ["disk"] }
    else => file(id)
  })

  Payload { source: source.name, items }
}

fn start_both(edit session: Session, edit model: Model, payload: Payload) {
  if payload.items.first_where(item => model.is_moving(payload.source, item)) is some(item) {
    expect session.start(payload) fails :still_moving(item.id)
    expect session.feedback().badge == :hidden
    model.held = none
    return
  }

  expect session.start(payload) == model.move_over([])
  model.held = payload
}

fn add_both(edit session: Session, edit model: Model, item: Item) {
  shown = session.feedback()
  session.add_item(item) catch reason {
    expect reason == model.refusal_to_add(item) and session.feedback() == shown
    return
  }

  expect model.refusal_to_add(item) is none
  if edit model.held is some(payload) { payload.items.push(item) }
}

fn point_both(edit session: Session, edit model: Model, spot: Spot, effect: Effect) {
  keys = Keys { control: effect == :copy, shift: effect == :move, alt: effect == :link }
  path = if model.held is none { "" } else { spot.path }
  expect point_at(edit session, spot.x, keys) == model.move_over(path.words().map(id => "{id}"))
  model.effect = effect
}

fn step_both(edit session: Session, edit model: Model, step: Step) {
  match step {
    :drag(source, selection, spot, effect, is_dropped) => {
      start_both(edit session, edit model, payload_of(source, selection))
      point_both(edit session, edit model, spot, effect)
      if is_dropped { expect session.drop() == model.drop() }
    }
    :add(selection) => {
      source = Source.all.first_where(each => model.held?.source == each.name) else Source.disk
      for item in payload_of(source, selection).items { add_both(edit session, edit model, item) }
    }
    :point(spot, effect) => point_both(edit session, edit model, spot, effect)
    :drop => expect session.drop() == model.drop()
    :cancel => {
      expect session.cancel() == model.move_over([])
      model.held = none
    }
    :answer(age, is_received) => {
      request = model.asked.get(model.asked.size - 1 - age) else return
      notices = if is_received { session.confirm(request) } else { session.decline(request) }
      expect notices == model.answer(request, is_received)
    }
    :abandon(age) => {
      transfer = model.dropped.size - age
      expect session.abandon(transfer) == model.abandon(transfer)
    }
  }
}

test "any series of calls gives the model's notices, in the model's order" (steps: List<Step>) {
  var session = Session.new(), model = Model {}
  for step in steps { step_both(edit session, edit model, step) }

  // What's left is confirmed backward, since an outcome's order shouldn't depend on the answers'.
  for request in model.asked.reversed() {
    expect session.confirm(request) == model.answer(request, is_received: true)
  }
}
