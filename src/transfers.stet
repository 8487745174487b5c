// The drops whose data is still on its way, and the removals that wait for it.

part ties

import ./landing { Landing }
import ./list_drop { ListDrop }
import ./negotiation { Agreement, has_no_repeats }
import ./notice { Answer, Notice, Outcome, Request, fetches, finishes }
import ./payload { Item, Payload, StartError, has_distinct_ids }
import ./rows { Place }
import ./target { Target }

// A number is never reused, so a late answer to one drop can't be taken for an answer to the next.
pub type Transfers { open: Map<Int, Transfer> = Map(), pub readonly next_number: Int = 1 }
  claim every number, _ in @open { number < @next_number }
  claim every number, transfer in @open {
    not transfer.awaited.is_empty()
      and every request in transfer.awaited { request.transfer == number }
  }

  claim every _, transfer in @open {
    every request in transfer.awaited {
      (request.place is none) == (transfer.on_list is none)
        and if transfer.on_list is some(on_list) {
          on_list.fetched.has(request.item) and on_list.answer_to(request.item) is none
        }
    }
  }

  claim every _, transfer in @open {
    every one in transfer.awaited {
      every other in transfer.awaited {
        if one.item == other.item { one == other }
      }
    }
  }

  // No item is on its way to two places, so two receipts can't both remove it.
  claim every one: Request, other: Request {
    if @awaits(one) and @awaits(other) and move_same_item(one, other) { one == other }
  }

  // Nothing is on its way into an original that a receipt is going to remove.
  claim every target: Text { not (@is_leaving(target) and @is_receiving(target)) }

type Transfer {
  source: Text,
  ties: Ties,
  on_list: ListDrop?,
  // Every item of the payload, even those that the target didn't ask for.
  items: List<Text>,
  awaited: Set<Request>,
  // The confirmed items, for the outcome. A drop on a list also needs to know their order, and
  // which were declined, so `on_list` keeps each answer by its position.
  received: Set<Text> = Set(),
}

pub fn Transfers.new() -> Transfers { Transfers {} }

pub spec fn Transfers.awaits(self, request: Request) -> Bool {
  @open.get(request.transfer) is some(transfer) and transfer.awaited.has(request)
}

pub spec fn Transfers.on_list(self, number: Int) -> ListDrop? { @open.get(number)?.on_list }

spec fn move_same_item(one: Request, other: Request) -> Bool {
  one.effect == :move
    and other.effect == :move
    and one.source == other.source
    and one.item == other.item
}

// Returns a fetch for each of the plan's deliveries.
pub fn Transfers.begin(
  edit self,
  payload: Payload,
  plan: Agreement,
  landing: Landing?,
  take ties: Ties,
) -> List<Notice> {
  proved require not plan.deliveries.is_empty() and has_no_repeats(plan.deliveries)
  proved require every each in plan.deliveries { not @holds(each.item, payload.source) }
  proved require if plan.effect == :move { has_homes(ties.homes, payload.items) }
  proved require every id in ties.leaving { not ties.receiving.has(id) and not @is_receiving(id) }
  proved require every id in ties.receiving { not @is_leaving(id) }

  spec expected = requests_for(old @next_number, payload.source, plan, landing?.place())

  claim every notice in result { notice is :fetch(_) }
  claim fetches(result) == expected
  claim every request: Request { result.has(:fetch(request)) == expected.has(request) }
  claim every request: Request {
    @awaits(request) == ((old self).awaits(request) or expected.has(request))
  }

  claim every number: Int {
    if number != old @next_number { identical(@on_list(number), (old self).on_list(number)) }
  }

  claim if @on_list(old @next_number) is some(on_list) {
    identical(some(on_list.landing), landing)
      and on_list.fetched == expected.map(request => request.item)
      and on_list.is_unanswered()
  }

  claim holds_new_moves(old self, self, payload)
  claim @next_number == old @next_number + 1
  claim every id: Text {
    @is_leaving(id) == ((old self).is_leaving(id) or (old ties).leaving.has(id))
      and @is_receiving(id) == ((old self).is_receiving(id) or (old ties).receiving.has(id))
  }

  requests = requests_for(@next_number, payload.source, plan, landing?.place())
  notices = requests.map(request => Notice.fetch(request))
  awaited = into_set(requests)
  items = payload.items.map(item => item.id)
  on_list = landing.map(each => ListDrop.new(each, plan.deliveries.map(delivery => delivery.item)))

  @open[@next_number] = Transfer { source: payload.source, ties, on_list, items, awaited }

  @next_number += 1
  notices
}

// `Set.of` would copy each request, which takes about a third of a large drop's time.
fn into_set(take requests: List<Request>) -> Set<Request> {
  claim every request: Request { result.has(request) == (old requests).has(request) }

  var set = Set<Request>()
  set.reserve(requests.size)
  for request in take requests { set.put(request) }
  set
}

pub fn requests_for(transfer: Int, source: Str, plan: Agreement, place: Place?) -> List<Request> {
  plan.deliveries.map(delivery => Request {
    transfer,
    source,
    item: delivery.item,
    target: plan.target,
    format: delivery.format,
    effect: plan.effect,
    place,
  })
}

// The drop on a list that this request is part of, unless the request is no longer waiting.
pub fn Transfers.list_awaiting(self, request: Request) -> read ListDrop? {
  claim (result is not none) == (@awaits(request) and request.place is not none)
  claim if result is some(on_list) {
    identical(some(on_list), @on_list(request.transfer)) and on_list.fetched.has(request.item)
  }

  transfer = try @open.get(request.transfer)
  if transfer.awaited.has(request) { transfer.on_list } else { none }
}

// Takes the first answer to a request, and ignores any other.
pub fn Transfers.answer(edit self, request: Request, answer: Answer) -> List<Notice> {
  claim if answer == :confirmed and request.effect == :move and (old self).awaits(request) {
    removes_just(result, request)
  } else {
    only_finishes(result)
  }

  claim every other: Request {
    @awaits(other) == ((old self).awaits(other) and other != request)
  }

  claim reports_ends(result, old self, self) by {
    open_means_pending(old self)
    open_means_pending(self)
  }

  claim @next_number == old @next_number
  claim keeps_ties(old self, self) and records_answer(old self, self, request, answer)

  edit transfer = @open.get(request.transfer) else return []
  if not transfer.awaited.swap_remove(request) { return [] }
  if edit transfer.on_list is some(on_list) { on_list.record(request.item, answer) }

  var notices = List<Notice>()
  if answer == :confirmed {
    transfer.received.add(request.item)
    if request.effect == :move { notices.push(:remove(request.source, request.item)) }
  }

  if transfer.awaited.is_empty() { notices += finish(edit @open, request.transfer) }
  notices
}

// Finishes a transfer without waiting for the rest of its answers.
pub fn Transfers.abandon(edit self, number: Int) -> List<Notice> {
  claim only_finishes(result)
  claim every request: Request {
    @awaits(request) == ((old self).awaits(request) and request.transfer != number)
  }

  claim reports_ends(result, old self, self) by {
    open_means_pending(old self)
    open_means_pending(self)
  }

  claim @next_number == old @next_number
  claim keeps_ties(old self, self) and keeps_lists(old self, self)

  finish(edit @open, number)
}

fn finish(edit open: Map<Int, Transfer>, number: Int) -> List<Notice> {
  transfer = open.swap_remove(number) else return []
  [:finished(transfer.outcome(number))]
}

fn Transfer.outcome(self, number: Int) -> Outcome {
  Outcome {
    transfer: number,
    source: @source,
    received: @items.filter(item => @received.has(item)),
    left_behind: @items.filter(item => not @received.has(item) and not @reordered(item)),
    reordered: @items.filter(item => @reordered(item)),
  }
}

fn Transfer.reordered(self, item: Text) -> Bool {
  @on_list is some(on_list) and on_list.landing.reorders(item)
}

// A transfer is said to have finished, once, by the call that leaves none of its requests waiting.
pub spec fn reports_ends(notices: [Notice], before: Transfers, after: Transfers) -> Bool {
  every number: Int {
    finishes(notices, number) == Int(before.is_pending(number) and not after.is_pending(number))
  }
}

// Each drop on a list that's still open is as it was.
pub spec fn keeps_lists(before: Transfers, after: Transfers) -> Bool {
  every number, transfer in after.open { identical(transfer.on_list, before.on_list(number)) }
}

// The same, except that one which was waiting for this request has recorded the answer.
pub spec fn records_answer(
  before: Transfers,
  after: Transfers,
  request: Request,
  answer: Answer,
) -> Bool {
  every number, transfer in after.open {
    if number == request.transfer
        and before.awaits(request)
        and before.on_list(number) is some(earlier) {
      transfer.on_list is some(on_list) and on_list.has_recorded(earlier, request.item, answer)
    } else {
      identical(transfer.on_list, before.on_list(number))
    }
  }
}

spec fn Transfers.is_pending(self, number: Int) -> Bool {
  any request: Request { request.transfer == number and @awaits(request) }
}

proof fn open_means_pending(transfers: Transfers) {
  claim every number: Int { transfers.is_pending(number) == transfers.open.has(number) }
}

// The first notice removes this request's item, and no other removes anything.
pub spec fn removes_just(notices: [Notice], request: Request) -> Bool {
  notices.size > 0
    and notices[0] == :remove(request.source, request.item)
    and only_finishes(notices[1..])
}

pub spec fn only_finishes(notices: [Notice]) -> Bool {
  every notice in notices { notice is :finished(_) }
}
