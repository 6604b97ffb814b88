// The lemmas behind an allocation's claims, about sums over a list of slices.
part of allocation

proof fn sums_follow_one_slice(
  slices: [Size],
  before: [Stock],
  after: [Stock],
  changed: Size,
  holder: Size,
) {
  require before.size == after.size, changed < after.size, slices.has(changed)
  require every later, slice in slices {
    slice < after.size and every earlier in 0..later { slices[earlier] < slice }
  }

  require every slice in slices { slice == changed or identical(before[slice], after[slice]) }
  claim spare_in(slices, after) - spare_in(slices, before)
    == after[changed].spare - before[changed].spare
  claim held_in(slices, after, holder) - held_in(slices, before, holder)
    == after[changed].plays_of(holder) - before[changed].plays_of(holder)
}

proof fn spare_adds_up(slices: [Size], stocks: [Stock]) {
  claim every slice in slices {
    slice >= stocks.size or stocks[slice].spare <= spare_in(slices, stocks)
  }
}

proof fn same_plays_add_up(slices: [Size], before: [Stock], after: [Stock], holder: Size) {
  require before.size == after.size
  require every slice, stock in after { stock.plays_of(holder) == before[slice].plays_of(holder) }
  claim held_in(slices, after, holder) == held_in(slices, before, holder)
}

// No slice is counted twice, so adding up a holder's plays over a reach can't overflow.
proof fn reach_holds_at_most_total(stocks: [Stock], reach: [Size], holder: Size) {
  require every later, slice in reach {
    slice < stocks.size and every earlier in 0..later { reach[earlier] < slice }
  }

  claim reach.sum(slice => stocks[slice].plays_of(holder))
    <= stocks.sum(stock => stock.plays_of(holder))

  if reach.last() is some(last) {
    reach_holds_at_most_total(stocks[..last], reach[..reach.size - 1], holder)
  }
}
