// Works out what dragging a payload over nested targets would do, and finishes the transfer safely.
//
// A program gives its pointer events to a Session, draws the session's feedback, and passes the
// notices that each call returns on to its sources and targets. Nothing here does input or output.

pub module

// A panic halfway through a drag would leave targets waiting for it to end.
must only panic explicitly

part src/drop_promises

import ./src/drag { Drag, is_own_target, is_reachable_part }
import ./src/hover { Hover }
import ./src/keys
import ./src/notice { entries, exits, fetches, reordered_count }
import ./src/opener { Opener, Pause }
import ./src/order { lands_at, lifted }
import ./src/payload { check_ids, has_distinct_ids }
import ./src/rows
import ./src/scene
import ./src/target
import ./src/terms
import ./src/transfers {
  Ties, Transfers, free_means_not_arriving, holds_new_moves, keeps_lists, keeps_ties, only_finishes,
  records_answer, removes_just, reports_ends, would_leave, would_receive,
}

pub type AddError = payload.AddError
pub type Convention = keys.Convention
pub type Delay = opener.Delay
pub type Direction = rows.Direction
pub type Distance = opener.Distance
pub type Effect = terms.Effect
pub type Item = payload.Item
pub type Keys = keys.Keys
pub type Layout = rows.Layout
pub type Notice = notice.Notice
pub type Outcome = notice.Outcome
pub type Payload = payload.Payload
pub type Place = rows.Place
pub type Point = scene.Point
pub type Rect = scene.Rect
pub type Request = notice.Request
pub type Row = rows.Row
pub type Scene = scene.Scene
pub type SceneError = scene.SceneError
pub type StartError = payload.StartError
pub type Target = target.Target
pub type Terms = terms.Terms

pub data Options {
  convention: Convention = :pc,
  // How long the pointer has to pause over a container to open it.
  open_delay: Delay = 700ms,
  // How far the pointer may drift from where a pause began, in the scene's units.
  pause_drift: Distance = 4.0,
}

// What to draw by the cursor. `taken` of the `offered` items would be fetched or reordered.
pub type Badge = hidden | refused | allowed(effect: Effect, taken: Size, offered: Size)

pub data Feedback {
  badge: Badge,
  // The target that a drop would go to.
  highlight: Text? = none,
  // The container that will open if the pointer stays where it is.
  opening: Text? = none,
  // Where the drop would go, if the highlighted target is a list.
  place: Place? = none,
  // Where to draw the line that shows it: a y in a list that runs down, and else an x.
  line: F64? = none,
}

// Follows one pointer's drags, one after another. Keep it for as long as the program runs.
pub type Session {
  options: Options,
  drag: Drag? = none,
  // The targets that think that a drag is over them. A refused `start` and `add_item` return no
  // notices, so a target that the drag has lost stays here until a later call gives it its `left`.
  hover: Hover = Hover.new(),
  transfers: Transfers = Transfers.new(),
}
  claim if @drag is some(drag) {
    every target in drag.path { @hover.entered.has(target.id) }
  }

  claim if @drag is some(drag) {
    drag.opener.delay == @options.open_delay and identical(drag.opener.drift, @options.pause_drift)
  }

  claim if @drag is some(drag) {
    has_distinct_ids(drag.payload.items) and not @transfers.ties_up_any(drag.payload)
  }

  // A drop can't go into an original that's leaving, or into one of its own items.
  claim if @drag is some(drag) {
    every target in drag.path {
      not @transfers.is_leaving(target.id) and not is_own_target(drag.payload.items, target.id)
    }
  }

  claim every pub method { identical(@options, old @options) }

pub fn Session.new(options: Options = Options {}) -> Session {
  claim identical(result.options, options)

  Session { options }
}

// Picks up a payload, which is over nothing until `update` is called. A drag that's still going, as
// when its button's release was lost, is canceled, even if this payload is refused. Its targets are
// then told by the next `update`, `drop`, `cancel` or successful `start`.
pub fn Session.start(edit self, take payload: Payload) -> List<Notice> fails StartError {
  claim if succeeds {
    tells_targets(result, old self, self) and @hover.entered.is_empty()
  }

  claim if fails { @drag is none and tells_targets([], old self, self) }
  claim identical(@transfers, old @transfers) and if succeeds { only_hovers(result) }
  claim if succeeds {
    @drag is some(drag)
      and drag.payload == old payload
      and drag.path.is_empty()
      and drag.opener.is_fresh()
  }

  claim succeeds
    == (has_distinct_ids(old payload.items) and not (old @transfers).ties_up_any(old payload))

  // This comes before any refusal, or the next release would drop the earlier items.
  @drag = none

  check_ids(payload.items)
  @transfers.check_not_tied_up(payload)

  @drag = Drag.new(payload, Opener.new(@options.open_delay, @options.pause_drift))
  @hover.end(winner: none)
}

// Puts one more of the source's items at the end of the payload. The drag stays where it is, so no
// target is told anything, but the feedback follows at once. A refusal changes nothing.
pub fn Session.add_item(edit self, take item: Item) fails AddError {
  claim succeeds == (old self).can_add(old item)
  claim if fails { identical(self, old self) }
  claim identical(@transfers, old @transfers) and identical(@hover, old @hover)
  claim if succeeds {
    old @drag is some(before) and @drag is some(drag) and drag.has_added(old item, before)
  }

  edit drag = @drag else fail :no_drag
  if drag.payload.items.any(other => other.id == item.id) { fail :duplicate_item(item.id) }
  if @transfers.is_still_moving(item, drag.payload.source) { fail :still_moving(item.id) }
  if @transfers.is_still_receiving(item) { fail :still_receiving(item.id) }

  drag.add_item(item)
}

// Call this whenever the pointer, the keys or the scene change, when a transfer finishes, and when
// `wake_at` comes. Between drags it only returns the `left` notices that a refused `start` owes.
pub fn Session.update(
  edit self,
  scene: Scene,
  pointer: Point,
  keys: Keys,
  now: MonotonicTime,
) -> List<Notice> {
  claim tells_targets(result, old self, self)
  claim identical(@transfers, old @transfers)
  claim every notice in result { notice is :entered(_) | :left(_) | :open(_) }
  claim @drag?.payload == (old @drag)?.payload
  claim every id: Text { @is_over(id) == @reaches(id) }
  claim if @drag is none { only_hovers(result) }
  claim if @pause() is some(pause) { @reaches(pause.container) }
  claim if @drag is some(drag) {
    is_reachable_part(drag.path, scene.targets_at(pointer), drag.payload.items, @transfers)
      and drag.has_seen(scene, pointer)
      and drag.prospect.is_aimed(scene, pointer)
      and drag.wanted == keys.wanted_effect(@options.convention)
  }

  claim if old @drag is some(before) and @drag is some(drag) {
    drag.opener.follows(before.opener, drag.path, pointer, now) and every id: Text {
      result.has(:open(id)) == (before.opener.due(drag.path, pointer, now) == id)
    }
  }

  edit drag = @drag else return @hover.end(winner: none)
  wanted = keys.wanted_effect(@options.convention)
  drag.move_over(scene, pointer, wanted, @transfers)
  var notices = @hover.move_to(drag.path)
  if drag.opener.update(drag.path, pointer, now) is some(id) { notices.push(:open(id)) }
  notices
}

// When to call `update` if nothing else happens first, so that a container opens on time.
pub fn Session.wake_at(self) -> MonotonicTime? {
  claim (result is none) == (@pause() is none)

  // It's the first time at which the pause is long enough, unless the clock ends before that.
  claim if result is some(time) and @pause() is some(pause) {
    time - pause.since == min(@options.open_delay, MonotonicTime.distant_future() - pause.since)
  }

  pause = try @drag?.opener.pause
  pause.since + @options.open_delay
}

// What to draw, as of the latest call.
pub fn Session.feedback(self) -> Feedback {
  claim (result.badge == :hidden) == (@drag is none)
  claim if result.badge is :allowed(_, _, offered) { offered == @drag?.payload.items.size }
  claim result.opening
    == if @pause() is some(pause) and @reaches(pause.container) {
      some(pause.container)
    } else {
      none
    }

  claim (result.badge is :allowed(_, _, _))
    == (@drag?.prospect.agreement is some(agreement)
      and (agreement.deliveries.size > 0 or @drag?.prospect.landing is not none))

  claim if @drag?.prospect.landing is some(landing) {
    result.place == landing.place()
      and identical(result.line, some(landing.list.line_at(landing.gap)))
  } else {
    result.place is none and result.line is none
  }

  claim if result.badge is not :allowed(_, _, _) { result.place is none and result.line is none }

  drag = @drag else return Feedback { badge: :hidden }
  opening = drag.opening()
  plan = drag.prospect.plan() else return Feedback { badge: :refused, opening }
  landing = drag.prospect.landing
  taken = plan.deliveries.size + (landing?.reordered_count() else 0)
  badge = Badge.allowed(plan.effect, taken, drag.payload.items.size)
  Feedback {
    badge,
    highlight: plan.target,
    opening,
    place: landing?.place(),
    line: landing?.line(),
  }
}

// Ends the drag, if there is one, with no drop.
pub fn Session.cancel(edit self) -> List<Notice> {
  claim tells_targets(result, old self, self) and @drag is none and @hover.entered.is_empty()
  claim identical(@transfers, old @transfers) and only_hovers(result)

  @drag = none
  @hover.end(winner: none)
}

// Ends the drag by doing what the feedback shows. If no target is highlighted, that's a cancel.
pub fn Session.drop(edit self) -> List<Notice> {
  spec shown = (old self).feedback()

  // The drag ends, and its targets are told. Only the highlighted one hears of a drop.
  claim tells_targets(result, old self, self) and @drag is none and @hover.entered.is_empty()
  claim every id: Text { result.has(:dropped(id)) == (shown.highlight == id) }
  claim every notice in result {
    notice is :left(_) | :dropped(_) | :reorder(_, _, _) | :fetch(_)
  }

  // It fetches and reorders just what was planned and shown.
  claim does_as_shown(result, shown)
  claim fetches_as_planned(result, old self)
  claim reorders_as_planned(result, old self, shown)

  // No receipt for it can remove an item's only copy.
  claim if (old self).dragged() is some(payload) {
    moves_nothing_home(result, payload) and fetches_nothing_arriving(result, payload, old self)
  }

  // Its requests, if it has any, make one new transfer, and the earlier ones are left alone.
  claim opens_transfer(result, old self, self)
  claim ties_up_as_planned(old self, self)
  claim remembers_landing(result, old self, self)

  drag = @drag.take() else return @hover.end(winner: none)
  plan = drag.prospect.plan() else return @hover.end(winner: none)
  notices = @hover.end(plan.target) + drag.prospect.reorders(plan.target)
  prove fetches(notices).is_empty()
  prove reordered_count(notices) == (drag.prospect.landing?.reordered_count() else 0)
  if plan.deliveries.is_empty() { return notices }

  proof free_means_not_arriving(@transfers, drag.payload)
  ties = Ties.new(drag.payload.items, drag.path, plan)
  requests = @transfers.begin(drag.payload, plan, drag.prospect.landing, ties)
  prove fetches(notices + requests) == fetches(requests)
  prove reordered_count(requests) == 0
  prove reordered_count(notices + requests) == reordered_count(notices)
  notices + requests
}

// Where to store a request's item, given the ids of its list's rows as they are now. Ask just
// before storing it. There's no answer for a request that has no place, or is no longer waiting.
pub fn Session.place_for(self, request: Request, row_ids: [Text]) -> Place? {
  claim (result is not none) == (@awaits(request) and request.place is not none)
  claim if result is some(place) {
    @transfers.on_list(request.transfer) is some(on_list)
      and on_list.is_place_for(place, request.item, row_ids)
  }

  @transfers.list_awaiting(request)?.place_for(request.item, row_ids)
}

// The same answer as `place_for`, in far less time, if nothing but this drop has changed the list.
// It goes by the receipts, so store each item under its own id, and confirm it before asking again.
pub fn Session.place_if_unchanged(self, request: Request) -> Place? {
  claim (result is not none) == (@awaits(request) and request.place is not none)
  claim if result is some(place) {
    @transfers.on_list(request.transfer) is some(on_list)
      and on_list.is_place_if_unchanged(place, request.item)
  }

  @transfers.list_awaiting(request)?.place_if_unchanged(request.item)
}

// Says that the target has safely stored a request's item. If it was moved, the source is now told
// to remove it. This does nothing if the request was already answered or abandoned.
pub fn Session.confirm(edit self, request: Request) -> List<Notice> {
  claim identical(@drag, old @drag) and identical(@hover, old @hover)
  claim reports_ends(result, old @transfers, @transfers)
  claim keeps_ties(old @transfers, @transfers)
  claim records_answer(old @transfers, @transfers, request, :confirmed)
  claim if (old self).awaits(request) and request.effect == :move {
    removes_just(result, request)
  } else {
    only_finishes(result)
  }

  claim every other: Request {
    @awaits(other) == ((old self).awaits(other) and other != request)
  }

  @transfers.answer(request, :confirmed)
}

// Says that a request's item couldn't be fetched or stored, so the source keeps it.
pub fn Session.decline(edit self, request: Request) -> List<Notice> {
  claim identical(@drag, old @drag) and identical(@hover, old @hover)
  claim reports_ends(result, old @transfers, @transfers)
  claim keeps_ties(old @transfers, @transfers)
  claim records_answer(old @transfers, @transfers, request, :declined)
  claim only_finishes(result)
  claim every other: Request {
    @awaits(other) == ((old self).awaits(other) and other != request)
  }

  @transfers.answer(request, :declined)
}

// Declines all of a transfer's unanswered requests, as when the user stops it or it takes too long.
pub fn Session.abandon(edit self, transfer: Int) -> List<Notice> {
  claim identical(@drag, old @drag) and identical(@hover, old @hover)
  claim reports_ends(result, old @transfers, @transfers)
  claim keeps_ties(old @transfers, @transfers)
  claim keeps_lists(old @transfers, @transfers)
  claim only_finishes(result)
  claim every request: Request {
    @awaits(request) == ((old self).awaits(request) and request.transfer != transfer)
  }

  @transfers.abandon(transfer)
}

// The claims above are written in terms of these definitions.

// Whether a target has been told that a drag entered, and not yet that it left or dropped.
pub spec fn Session.is_over(self, target: Text) -> Bool { @hover.entered.has(target) }

internal spec fn Session.dragged(self) -> Payload? { @drag?.payload }

internal spec fn Session.pause(self) -> Pause? { @drag?.opener.pause }

spec fn Session.reaches(self, id: Text) -> Bool {
  @drag is some(drag) and any target in drag.path { target.id == id }
}

// Whether a drop made this request, and it hasn't been answered or abandoned.
pub spec fn Session.awaits(self, request: Request) -> Bool { @transfers.awaits(request) }

internal spec fn Session.holds_for(self, request: Request, location: Text) -> Bool {
  @transfers.holds_for(request, location)
}

// Whether a transfer's number is used up, so that no later drop can have it.
pub spec fn Session.has_numbered(self, transfer: Int) -> Bool { transfer < @transfers.next_number }

spec fn Session.can_add(self, item: Item) -> Bool {
  dragged = @dragged() else return false
  (every other in dragged.items { other.id != item.id })
    and not @transfers.ties_up(item, dragged.source)
}

spec fn only_hovers(notices: [Notice]) -> Bool {
  every notice in notices { notice is :entered(_) | :left(_) }
}

// Each target that a call enters or leaves is told so once, and no other is told either.
spec fn tells_targets(notices: [Notice], before: Session, after: Session) -> Bool {
  every id: Text {
    entries(notices, id) == Int(after.is_over(id) and not before.is_over(id))
      and exits(notices, id) == Int(before.is_over(id) and not after.is_over(id))
  }
}
