// The plays of one slice, and the orders that hold them. Orders are known by number.
import ./audience { Count }

pub type Stock {
  pub readonly capacity: Count,
  pub readonly spare: Count,
  pub readonly held: Map<Size, Count>,
}
  // Every play is either spare or held by one order.
  claim @spare + @held.values().sum() == @capacity
  claim every _, plays in @held { plays > 0 }

pub fn Stock.new(capacity: Count) -> Stock { Stock { capacity, spare: capacity, held: Map() } }

pub fn Stock.plays_of(self, order: Size) -> Count { @held.get(order) else 0 }

// The plays of all the holders that belong to one owner.
pub spec fn Stock.plays_owned(self, owner: Int, owners: [Size]) -> Count {
  claim result <= @capacity

  @held.entry_list().sum(entry => plays_owned_in(entry, owner, owners))
}

pub fn Stock.assign(edit self, order: Size, plays: Count) {
  proved require plays <= @spare
  claim @capacity == old @capacity and @spare == old @spare - plays
  claim @plays_of(order) == (old self).plays_of(order) + plays
  claim every other: Size {
    other == order or @plays_of(other) == (old self).plays_of(other)
  }

  if plays == 0 { return }
  @held[order] = @plays_of(order) + plays
  @spare -= plays
}

pub fn Stock.release(edit self, order: Size, plays: Count) {
  proved require plays <= @plays_of(order)
  claim @capacity == old @capacity and @spare == old @spare + plays
  claim @plays_of(order) == (old self).plays_of(order) - plays
  claim every other: Size {
    other == order or @plays_of(other) == (old self).plays_of(other)
  }

  left = @plays_of(order) - plays
  if left == 0 { _ = @held.swap_remove(order) } else { @held[order] = left }
  @spare += plays
}

pub proof fn holding_is_its_entry(stock: Stock, order: Size) {
  claim stock.plays_of(order) == stock.held.entry_list().sum(entry => plays_in(entry, order))
}

pub proof fn holdings_add_up(stock: Stock, owners: [Size], owner_count: Size) {
  require every holder, _ in stock.held { holder < owners.size and owners[holder] < owner_count }
  claim stock.spare + range_list(0, owner_count).sum(owner => stock.plays_owned(owner, owners))
    == stock.capacity

  entries = stock.held.entry_list()
  all = range_list(0, owner_count)
  prove every entry in entries {
    entry.value == all.sum(owner => plays_owned_in(entry, owner, owners))
  } by {
    sum_differs_at(all, owners[entry.key], owner => plays_owned_in(entry, owner, owners), _ => 0)
  }

  sum_by_rows_or_columns(
    entries,
    all,
    (entry, owner) => plays_owned_in(entry, owner, owners),
    entry => entry.value,
    owner => stock.plays_owned(owner, owners),
  )
}

pub proof fn sole_holder_has_all_owned(stock: Stock, owners: [Size], holder: Size) {
  require holder < owners.size
  require every other, _ in stock.held { other == holder or owners.get(other) != owners[holder] }
  claim stock.plays_owned(owners[holder], owners) == stock.plays_of(holder)
}

pub proof fn two_holders_add_up(stock: Stock, one: Size, other: Size) {
  require one != other, every holder, _ in stock.held { holder == one or holder == other }
  claim stock.spare + stock.plays_of(one) + stock.plays_of(other) == stock.capacity

  holding_is_its_entry(stock, one)
  holding_is_its_entry(stock, other)
}

spec fn plays_owned_in(entry: MapEntry<Size, Count>, owner: Int, owners: [Size]) -> Int {
  if owners.get(entry.key) == owner { entry.value } else { 0 }
}

spec fn plays_in(entry: MapEntry<Size, Count>, order: Int) -> Int {
  if entry.key == order { entry.value } else { 0 }
}

test "an order that releases all its plays is no longer a holder" {
  var stock = Stock(10)
  stock.assign(7, 4)
  stock.assign(8, 5)
  stock.release(7, 4)
  stock.release(8, 2)
  expect stock.spare == 7 and stock.held.keys() == [8] and stock.plays_of(8) == 3
}
