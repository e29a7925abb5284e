// When a truck stood still, and when it may have been moving.
import ./row_format { SensorRow }
import ./units { Span }

// A truck that stands still for longer than this at a stretch counts as parked.
const max_brief_stop = 30m

// Consecutive rows of the log, including both ends.
spec data Stretch { first: Int, last: Int }

// `logged` runs from the first row of the sensor log to the last. A stand runs from the first to
// the last of consecutive rows at rest. Only proofs have the `rows`, and each stand's stretch of
// them.
pub type Motion {
  pub readonly logged: Span? = none,
  pub readonly stands: List<Span> = [],
  pub readonly rows: ProofOnly<List<SensorRow>> = proof_only([]),
  stretches: ProofOnly<List<Stretch>> = proof_only([]),
}
  claim times_rise(@rows), @logged == span_of(@rows)

  // The stands are the log's whole stretches at rest: all of them, and in order.
  claim @stretches.size == @stands.size and every i, stretch in @stretches {
    stretch.is_whole_stand(@rows)
      and @stands[i].from == @rows[stretch.first].time
      and @stands[i].to == @rows[stretch.last].time
  }

  claim every at, row in @rows { row.is_moving or is_in_any(@stretches, at) }
  claim every later in 0..@stretches.size {
    every earlier in 0..later { @stretches[earlier].last < @stretches[later].first }
  }

pub Motion is Equal {
  fn equals(self, other: Motion) -> Bool { @logged == other.logged and @stands == other.stands }
}

pub spec fn times_rise(rows: [SensorRow]) -> Bool {
  every later in 0..rows.size {
    every earlier in 0..later { rows[earlier].time < rows[later].time }
  }
}

pub spec fn span_of(rows: [SensorRow]) -> Span? {
  if rows.size == 0 { none } else { Span { from: rows[0].time, to: rows[rows.size - 1].time } }
}

spec fn is_at_rest(rows: [SensorRow], first: Int, last: Int) -> Bool {
  0 <= first <= last < rows.size and every at in first..=last { not rows[at].is_moving }
}

spec fn Stretch.is_whole_stand(self, rows: [SensorRow]) -> Bool {
  is_at_rest(rows, @first, @last)
    and (@first == 0 or rows[@first - 1].is_moving)
    and (@last == rows.size - 1 or rows[@last + 1].is_moving)
}

spec fn is_in_any(stretches: [Stretch], at: Int) -> Bool {
  any i in 0..stretches.size { stretches[i].first <= at <= stretches[i].last }
}

pub fn Motion.new() -> Motion { Motion {} }

// The stand that the log so far ends in, if it does.
pub fn Motion.open_stand(self) -> Span? {
  claim (result is not none) == (@rows.last() is some(row) and not row.is_moving)
  claim if result is not none {
    result == @stands.last() and @stretches.last()?.last == @rows.size - 1
  }

  stand = try @stands.last()
  if stand.to == @logged?.to { stand } else { none }
}

// Adds the log's next rows, which are all moving or all at rest.
pub fn Motion.add(edit self, span: Span, is_moving: Bool, rows: ProofOnly<List<SensorRow>>) {
  proved require span_of(rows) == span,
    times_rise(@rows + rows),
    every row in rows { row.is_moving == is_moving }
  claim @rows == old @rows + rows

  spec last = @rows.size + rows.size - 1
  if not is_moving {
    if @open_stand() is not none {
      open = @stands.size - 1
      @stands[open].to = span.to
      @stretches =
        proof_only(@stretches.with_item_at(open, Stretch { first: @stretches[open].first, last }))
    } else {
      @stands.push(span)
      @stretches = proof_only(@stretches + [Stretch { first: @rows.size, last }])
    }
  }

  @logged = Span { from: @logged?.from else span.from, to: span.to }
  @rows = proof_only(@rows + rows)
}

// The times when the truck may have been moving. Each reaches to the readings on either side of
// it, since nothing says when between two readings the truck started or stopped.
pub fn Motion.drives(self) -> List<Span> {
  logged = @logged else return []
  var drives = List<Span>(), from = logged.from
  for stand in @stands {
    if from < stand.from { drives.push(Span { from, to: stand.from }) }
    from = stand.to
  }

  if from < logged.to or @stands.is_empty() { drives.push(Span { from, to: logged.to }) }
  drives
}

// Whether consecutive rows of the log are at rest for over 30 minutes of the span.
pub spec fn stood_long(rows: [SensorRow], span: Span) -> Bool {
  opaque
  any last in 0..rows.size {
    any first in 0..=last { is_long_stand(rows, first, last, span) }
  }
}

spec fn is_long_stand(rows: [SensorRow], first: Int, last: Int, span: Span) -> Bool {
  is_at_rest(rows, first, last)
    and min(rows[last].time, span.to) - max(rows[first].time, span.from) > 30m
}

spec fn Motion.has_long_stand(self, span: Span) -> Bool {
  any stand in @stands { min(stand.to, span.to) - max(stand.from, span.from) > 30m }
}

// Only the part of a stand that's within the span counts, and it needn't have given any level.
pub fn Motion.was_parked_during(self, span: Span) -> Bool {
  claim result == stood_long(@rows, span)

  proof stands_are_in_order(self)
  proof stands_agree_with_rows(self, span)
  for stand in @stands[@stands.partition_point(stand => stand.to <= span.from)..] {
    if min(stand.to, span.to) - max(stand.from, span.from) > max_brief_stop { return true }
    if stand.from >= span.to { break }
  }

  false
}

proof fn stands_are_in_order(motion: Motion) {
  claim every stand in motion.stands { stand.from <= stand.to }
  claim every later in 0..motion.stands.size {
    every earlier in 0..later { motion.stands[earlier].to < motion.stands[later].from }
  }
}

proof fn stands_agree_with_rows(motion: Motion, span: Span) {
  claim motion.has_long_stand(span) == stood_long(motion.rows, span)
}
