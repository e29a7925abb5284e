// The terms in which the claims about taking in gains are stated.
part of gains

// Whether they have the same receipts as those that were found, and no new fill-up without one.
spec fn keep_the_receipts(refuelings: [Refueling], found: [Refueling]) -> Bool {
  (every receipt: Receipt {
    times_used(receipt, refuelings, []) == times_used(receipt, found, [])
  })
    and every each in refuelings {
      if each.receipts.is_empty() { found.has(each) }
    }
}

spec fn are_beside(previous: Refueling?, own: FillUp, next: Refueling?, levels: [Level]) -> Bool {
  (previous is not some(earlier) or are_among([earlier.fill_up, own], levels))
    and (next is not some(later) or are_among([own, later.fill_up], levels))
}
