// A fill-up's visit is the time around it in which the rest of its purchase may go in, as when the
// driver waits for the foam to settle, or pumps at two goes.
import ./fill_ups { FillUp, are_among }
import ./levels { Level, are_in_order }
import ./matching { Refueling, fill_ups_of }
import ./units { Span }

// How long before a fill-up its visit may begin, and how long after it end, until it's widened.
const max_wait = 60m

pub data Visit { first: Level, last: Level }

pub spec fn visit_of(
  fill_up: FillUp,
  trip: Span,
  levels: [Level],
  refuelings: [Refueling],
) -> Visit {
  (before, after) = (fill_up.before, fill_up.after)
  first = levels.first_where(level => {
    trip.from <= level.time and level.stop == before.stop and before.time - level.time <= 60m
  }) else before

  last = levels.last_where(level => {
    level.time <= trip.to and level.stop == after.stop and level.time - after.time <= 60m
  }) else after

  // It's widened once, to the trip's fill-ups that have a level in it.
  reach = Span { from: first.time, to: last.time }
  earliest = refuelings.first_where(each => joins(each.fill_up, reach, trip))?.fill_up else fill_up
  latest = refuelings.last_where(each => joins(each.fill_up, reach, trip))?.fill_up else fill_up
  Visit {
    first: if earliest.before.time < first.time { earliest.before } else { first },
    last: if latest.after.time > last.time { latest.after } else { last },
  }
}

spec fn joins(fill_up: FillUp, reach: Span, trip: Span) -> Bool {
  trip.from <= fill_up.before.time <= reach.to and reach.from <= fill_up.after.time <= trip.to
}

pub spec fn divides_none(moment: Moment, refuelings: [Refueling]) -> Bool {
  every each in refuelings {
    not each.fill_up.before.time < moment < each.fill_up.after.time
  }
}

// This searches only near the fill-up, since a parked truck's trip can last for months.
pub fn find(fill_up: FillUp, trip: Span, levels: [Level], refuelings: [Refueling]) -> Visit {
  proved require are_in_order(levels), are_among(fill_ups_of(refuelings), levels)
  proved require fill_ups_of(refuelings).has(fill_up)
  proved require trip.from <= fill_up.before.time, fill_up.after.time <= trip.to
  proved require divides_none(trip.from, refuelings), divides_none(trip.to, refuelings)
  claim result == visit_of(fill_up, trip, levels, refuelings)

  // It has the whole fill-up, is within the trip, and can be balanced.
  claim trip.from <= result.first.time <= fill_up.before.time
  claim fill_up.after.time <= result.last.time <= trip.to
  claim levels.has(result.first), divides_none(result.first.time, refuelings)
  claim levels.has(result.last), divides_none(result.last.time, refuelings)

  (before, after) = (fill_up.before, fill_up.after)
  (from, to) = (max(trip.from, before.time - max_wait), min(trip.to, after.time + max_wait))
  start = levels.partition_point(level => level.time < from)
  end = levels.partition_point(level => level.time <= to)
  first = levels[start..].first_where(level => level.stop == before.stop)
    else panic("the fill-up's first level is there")
  last = levels[..end].last_where(level => level.stop == after.stop)
    else panic("the fill-up's last level is there")

  // The fill-up itself is among those that have a level from `first` to `last`.
  over_by_first = refuelings.partition_point(each => {
    each.fill_up.after.time < first.time or each.fill_up.after.time <= trip.from
  })

  begun_by_last = refuelings.partition_point(each => {
    each.fill_up.before.time <= last.time and each.fill_up.before.time < trip.to
  })

  (earliest, latest) = (refuelings[over_by_first].fill_up, refuelings[begun_by_last - 1].fill_up)
  Visit {
    first: if earliest.before.time < first.time { earliest.before } else { first },
    last: if latest.after.time > last.time { latest.after } else { last },
  }
}
