// A fill-up's visit is the time around it in which the rest of its purchase may go in, as when the
// driver waits for the foam to settle, or pumps at two goes.
import ./fill_ups { FillUp }
import ./levels { Level }
import ./matching { Refueling }
import ./units { Span }

pub data Visit { first: Level, last: Level }

pub spec fn visit_of(
  fill_up: FillUp,
  trip: Span,
  levels: [Level],
  refuelings: [Refueling],
) -> Visit {
  (before, after) = (fill_up.before, fill_up.after)
  first = levels.first_where(level => {
    trip.from <= level.time and level.stop == before.stop and before.time - level.time <= 60m
  }) else before

  last = levels.last_where(level => {
    level.time <= trip.to and level.stop == after.stop and level.time - after.time <= 60m
  }) else after

  // It's widened once, to the trip's fill-ups that have a level in it.
  reach = Span { from: first.time, to: last.time }
  earliest = refuelings.first_where(each => joins(each.fill_up, reach, trip))?.fill_up else fill_up
  latest = refuelings.last_where(each => joins(each.fill_up, reach, trip))?.fill_up else fill_up
  Visit {
    first: if earliest.before.time < first.time { earliest.before } else { first },
    last: if latest.after.time > last.time { latest.after } else { last },
  }
}

spec fn joins(fill_up: FillUp, reach: Span, trip: Span) -> Bool {
  trip.from <= fill_up.before.time <= reach.to and reach.from <= fill_up.after.time <= trip.to
}
