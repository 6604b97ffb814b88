// The queue of a breadth-first search through orders, which remembers how it came to each.
import ./stock { Stock }

// An order that the search has met, and the position of the visit whose order it's in the way of.
data Visit { order: Size, came_from: Size? }

pub type Search { pub readonly is_met: List<Bool>, visits: List<Visit>, position: Size = 0 }

// Starts at one order, and treats those in `skipped` as met already.
pub fn Search.new(start: Size, take skipped: List<Bool>) -> Search {
  skipped[start] = true
  Search { is_met: skipped, visits: [Visit { order: start, came_from: none }] }
}

// The order that's being visited, or none when the queue has run out.
pub fn Search.current(self) -> Size? { @visits.get(@position)?.order }

// The order has been met, and isn't in the queue.
pub spec fn Search.is_done(self, order: Int) -> Bool {
  @is_met.get(order) == true and every at in @position..@visits.size { @visits[at].order != order }
}

pub fn Search.advance(edit self) {
  claim every order: Size {
    if @is_done(order) { (old self).is_done(order) or (old self).current() == order }
  }

  @position += 1
}

// Queues the stock's holders that are new to the search, as being in the current order's way.
pub fn Search.meet_holders(edit self, stock: Stock) {
  proved require @current() is not none
  claim every holder, _ in stock.held { @is_met.get(holder) == true }
  claim every order, was_met in old @is_met {
    if was_met { @is_met.get(order) == true }
  }

  claim every order: Size {
    if @is_done(order) { (old self).is_done(order) }
  }

  claim @current() == (old self).current()

  for holder, _ in stock.held {
    if @is_met[holder] { continue }
    @is_met[holder] = true
    @visits.push(Visit { order: holder, came_from: @position })
  }
}

// The orders that lead from the current one back to the start.
pub fn Search.trace_back(self) -> List<Size> {
  var chain: List<Size> = [@visits[@position].order], at = @position
  while @visits[at].came_from is some(earlier) {
    at = earlier
    chain.push(@visits[at].order)
  }

  chain
}
