// The terms in which the claims about matching are stated.
part of matching

pub spec fn fill_ups_of(refuelings: [Refueling]) -> [FillUp] {
  refuelings.map(refueling => refueling.fill_up)
}

pub spec fn times_used(receipt: Receipt, refuelings: [Refueling], unmatched: [Receipt]) -> Int {
  refuelings.sum(refueling => refueling.receipts.count(each => each == receipt))
    + unmatched.count(each => each == receipt)
}

// Whether every fill-up is kept as it is.
spec fn Matching.keeps(self, fill_ups: [FillUp]) -> Bool {
  @refuelings.size == fill_ups.size
    and every i in 0..fill_ups.size { @refuelings[i].fill_up == fill_ups[i] }
}

// Whether every receipt ends up in exactly one place: with one fill-up, or among the unmatched.
spec fn Matching.places_each_once(self, receipts: [Receipt]) -> Bool {
  every receipt: Receipt {
    times_used(receipt, @refuelings, @unmatched) == receipts.count(each => each == receipt)
  }
}
