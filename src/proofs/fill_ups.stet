// The plain search for fill-ups, and why the fast one may pass over flat levels.
part of fill_ups

fn plain_find(levels: [Level], full_tanks: [FullTank], engine: Engine) -> List<FillUp> {
  proved require engine.knows_all(levels, full_tanks)

  var fill_ups = List<FillUp>(), start = 0
  for i in 1..levels.size {
    invariant every each in fill_ups {
      engine.knows(each.before.time) and engine.knows(each.after.time)
    }

    keeps_rising = i + 1 < levels.size and is_rising(levels[i], levels[i + 1])
    if keeps_rising and is_rising(levels[i - 1], levels[i]) { continue }
    fill_up = FillUp.at(levels[start]).extended_to(levels[i], full_tanks, engine)
    start = i
    if not fill_up.is_certain() { continue }
    if fill_ups.last() is some(last) and fill_up.before.time - last.after.time <= max_pause {
      joined = last.extended_to(fill_up.after, full_tanks, engine)
      if joined.is_certain() {
        fill_ups[fill_ups.size - 1] = joined
        continue
      }
    }

    fill_ups.push(fill_up)
  }

  fill_ups
}

proof fn nothing_is_added(
  before: Level,
  after: Level,
  until: Moment,
  full_tanks: [FullTank],
  engine: Engine,
) {
  require is_quiet(before.time, until, full_tanks, engine),
    before.time <= after.time < until,
    full_tanks_are_in_order(full_tanks)
  claim logged_between(engine.rows(), before.time, after.time) == 0
  claim full_tanks_between(full_tanks, before, after).is_empty()
}
