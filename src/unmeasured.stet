// Finds the logged time that's in no trip, since it's before a truck's first level or after its
// last. An unplugged sensor would otherwise hide all that the truck did then.
import ./engine { Engine, logged_between }
import ./levels { Level }
import ./motion { Motion }
import ./units { Span }

// A log may well begin or end with a drive, so a stretch of up to this long isn't listed.
const max_unlisted = 6h

// `burned` is in milliliters.
pub data Stretch { span: Span, burned: Size }

// If the truck has no level at all, `before` is the whole of its logs.
pub data Unmeasured { before: Stretch? = none, after: Stretch? = none }

pub fn Unmeasured.stretches(self) -> List<Stretch> { [@before, @after].filter_map(each => each) }

spec fn covers(stretch: Stretch?, from: Moment, to: Moment) -> Bool {
  stretch is some(listed) and listed.span.from <= from and to <= listed.span.to
}

spec fn is_logged(moment: Moment, motion: Motion, engine: Engine) -> Bool {
  (any row in motion.rows { row.time == moment }) or any row in engine.rows() { row.time == moment }
}

// Whether it has every row of either log that's over six hours before the first level or after the
// last, and with no level, every two rows that are over six hours apart.
pub spec fn Unmeasured.misses_nothing(
  self,
  levels: [Level],
  motion: Motion,
  engine: Engine,
) -> Bool {
  opaque
  every from: Moment {
    every to: Moment {
      if is_logged(from, motion, engine) and is_logged(to, motion, engine) {
        (first, last) = (levels.first()?.time else to, levels.last()?.time else to)
        (first - from <= 6h or covers(@before, from, first))
          and (to - last <= 6h or covers(@after, last, to))
      }
    }
  }
}

// Whether it's over six hours long, and has just the engine rows of its time.
spec fn Stretch.is_sound(self, engine: Engine) -> Bool {
  @span.to - @span.from > 6h and @burned == logged_between(engine.rows(), @span.from, @span.to)
}

pub spec fn Unmeasured.are_sound(self, engine: Engine) -> Bool {
  (@before is not some(first) or first.is_sound(engine))
    and (@after is not some(last) or last.is_sound(engine))
}

pub fn find(levels: [Level], motion: Motion, engine: Engine) -> Unmeasured {
  proved require engine.knows_all(levels, [])
  claim result.misses_nothing(levels, motion, engine)
  claim result.are_sound(engine)

  logged = motion.logged else engine.logged() else return Unmeasured {}
  from = min(logged.from, engine.logged()?.from else logged.from)
  to = max(logged.to, engine.logged()?.to else logged.to)
  Unmeasured {
    before: if_long(from, levels.first()?.time else to, engine),
    after: if_long(levels.last()?.time else to, to, engine),
  }
}

fn if_long(from: Moment, to: Moment, engine: Engine) -> Stretch? {
  proved require engine.knows(from), engine.knows(to)

  if to - from <= max_unlisted { return none }
  Stretch { span: Span { from, to }, burned: engine.volume_burned(from, to) }
}
