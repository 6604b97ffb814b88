// The queue of a breadth-first search through orders, which remembers how it came to each.
import ./stock { Stock }

// An order that the search has met, and the position of the visit whose order it's in the way of.
data Visit { order: Size, came_from: Size? }

pub type Search { pub readonly is_met: List<Bool>, visits: List<Visit>, position: Size = 0 }
  claim @visits.size > 0 and @position <= @visits.size
  claim every at, visit in @visits {
    @is_met.get(visit.order) == true
      and if visit.came_from is some(earlier) { earlier < at } else { at == 0 }
  }

  // No order is queued twice.
  claim every later, visit in @visits {
    every earlier in 0..later { @visits[earlier].order != visit.order }
  }

// Starts at one order, and treats those in `skipped` as met already.
pub fn Search.new(start: Size, take skipped: List<Bool>) -> Search {
  proved require start < skipped.size
  claim result.start() == start
  claim every holder: Size, blocked: Size { not result.has_link(holder, blocked) }

  skipped[start] = true
  Search { is_met: skipped, visits: [Visit { order: start, came_from: none }] }
}

// The order that's being visited, or none when the queue has run out.
pub fn Search.current(self) -> Size? { @visits.get(@position)?.order }

// The order has been met, and isn't in the queue.
pub spec fn Search.is_done(self, order: Int) -> Bool {
  @is_met.get(order) == true and every at in @position..@visits.size { @visits[at].order != order }
}

pub spec fn Search.start(self) -> Size { @visits[0].order }

// The most visits that the search could still make.
pub spec fn Search.visits_left(self) -> Int {
  @is_met.count(is_met => not is_met) + @visits.size - @position
}

// The search met `holder` while it was visiting `blocked`.
pub spec fn Search.has_link(self, holder: Size, blocked: Size) -> Bool {
  any visit in @visits {
    visit.order == holder and visit.came_from is some(earlier) and @visits[earlier].order == blocked
  }
}

pub fn Search.advance(edit self) {
  proved require @current() is not none
  claim @visits_left() < (old self).visits_left() and @start() == (old self).start()
  claim every holder: Size, blocked: Size {
    if @has_link(holder, blocked) { (old self).has_link(holder, blocked) }
  }

  claim every order: Size {
    if @is_done(order) { (old self).is_done(order) or (old self).current() == order }
  }

  @position += 1
}

// Queues the stock's holders that are new to the search, as being in the current order's way.
pub fn Search.meet_holders(edit self, stock: Stock) {
  proved require @current() is not none
  proved require every holder, _ in stock.held { holder < @is_met.size }
  claim never panics
  claim every holder, _ in stock.held { @is_met.get(holder) == true }
  claim every order, was_met in old @is_met {
    if was_met { @is_met.get(order) == true }
  }

  claim every order: Size {
    if @is_done(order) { (old self).is_done(order) }
  }

  claim @current() == (old self).current() and @start() == (old self).start()
  claim @visits_left() == (old self).visits_left()
  claim every holder: Size, blocked: Size {
    if @has_link(holder, blocked) {
      (old self).has_link(holder, blocked) or (stock.held.has(holder) and @current() == blocked)
    }
  }

  claim every holder: Size, blocked: Size {
    if @has_link(holder, blocked) and (old @is_met).get(holder) == true {
      (old self).has_link(holder, blocked)
    }
  }

  for holder, _ in stock.held {
    if @is_met[holder] { continue }
    @is_met[holder] = true
    @visits.push(Visit { order: holder, came_from: @position })
  }
}

// The orders that lead from the current one back to the start.
pub fn Search.trace_back(self) -> List<Size> {
  proved require @current() is not none
  claim terminates
  claim never panics
  claim result.first() == @current() and result.last() == @start()
  claim every link in 1..result.size { @has_link(result[link - 1], result[link]) }
  claim every later, order in result {
    order < @is_met.size and every earlier in 0..later { result[earlier] != order }
  }

  var chain: List<Size> = [@visits[@position].order], at = @position
  while @visits[at].came_from is some(earlier) {
    invariant at < @visits.size
      and chain.first() == @current()
      and chain.last() == @visits[at].order
    invariant every order in chain {
      order < @is_met.size and every before in 0..at { @visits[before].order != order }
    }

    decreases at

    at = earlier
    chain.push(@visits[at].order)
  }

  chain
}
