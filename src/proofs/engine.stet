// Why a few checkpoints give the same answers as the whole log.
part of engine

spec fn logged_by(rows: [EngineRow], moment: Moment) -> Int {
  rows.sum(row => if row.time <= moment { Int(row.used) } else { 0 })
}

proof fn difference_of_totals(rows: [EngineRow], from: Moment, to: Moment) {
  require from <= to
  claim logged_between(rows, from, to) == logged_by(rows, to) - logged_by(rows, from)

  unfold logged_between(rows, from, to)
}

proof fn total_goes_on(rows: [EngineRow], start: Int, amounts: [u32]) {
  require 0 <= start <= rows.size - amounts.size,
    every i, amount in amounts { rows[start + i].used == amount }
  decreases amounts.size
  claim rows[..start + amounts.size].sum(row => Int(row.used))
    == rows[..start].sum(row => Int(row.used)) + amounts.sum()

  if amounts.size > 0 { total_goes_on(rows, start, amounts[..amounts.size - 1]) }
}

proof fn checkpoint_stays(checkpoint: Checkpoint, rows: [EngineRow], longer: [EngineRow]) {
  require checkpoint.is_from(rows), rows.is_prefix_of(longer)
  claim checkpoint.is_from(longer)

  at = checkpoint.position(rows)
  prove longer[..at + 1] == rows[..at + 1], checkpoint.is_row(longer, at)
  unfold checkpoint.is_from(longer)
}

spec fn Checkpoint.position(self, rows: [EngineRow]) -> Int {
  opaque

  require @is_from(rows)
  claim @is_row(rows, result)

  range_list(0, rows.size).find_where(at => @is_row(rows, at)) else 0
}

proof fn checkpoints_stay(
  checkpoints: [Checkpoint],
  last: Checkpoint,
  rows: [EngineRow],
  longer: [EngineRow],
) {
  require are_from(checkpoints, rows),
    rows.is_prefix_of(longer),
    last.is_row(longer, longer.size - 1)
  claim are_from(checkpoints, longer), last.is_from(longer)

  prove every each in checkpoints { each.is_from(longer) } by {
    checkpoint_stays(each, rows, longer)
  }

  unfold last.is_from(longer)
}

proof fn logged_before_a_row(rows: [EngineRow], moment: Moment, count: Int) {
  require 0 <= count <= rows.size, every i, row in rows { (row.time <= moment) == (i < count) }
  decreases rows.size
  claim logged_by(rows, moment) == rows[..count].sum(row => Int(row.used))

  if rows.size > 0 {
    logged_before_a_row(rows[..rows.size - 1], moment, min(count, rows.size - 1))
  }
}

proof fn checkpoint_answers(checkpoint: Checkpoint, rows: [EngineRow], moment: Moment) {
  spec pending = if checkpoint.time == moment { 0 } else { Int(checkpoint.used) }

  require times_rise(rows), checkpoint.is_from(rows), checkpoint.follows(moment)

  claim pending_at(rows, moment) == pending, logged_by(rows, moment) == checkpoint.total - pending
  claim every row in rows { row.time < moment or checkpoint.time <= row.time }

  at = checkpoint.position(rows)
  prove every i, row in rows { (row.time < moment) == (i < at) }
  logged_before_a_row(rows, moment, if checkpoint.time == moment { at + 1 } else { at })
  unfold pending_at(rows, moment)
}

proof fn first_checkpoint_follows(engine: Engine, moment: Moment, at: Int) {
  require engine.knows(moment), 0 <= at <= engine.checkpoints.size
  require every i, checkpoint in engine.checkpoints { (checkpoint.time < moment) == (i < at) }
  claim if engine.checkpoints.get(at) is some(first) {
    first.follows(moment)
  } else {
    every row in engine.log.rows { row.time < moment }
  }

  unfold engine.knows(moment)
  if engine.checkpoints.get(at) is some(first) {
    prove first.is_row(engine.log.rows, first.position(engine.log.rows))
    if engine.checkpoints.first_where(each => each.follows(moment)) is some(kept) {
      prove kept.position(engine.log.rows) == first.position(engine.log.rows)
    }
  }
}

proof fn after_the_last_row(engine: Engine, moment: Moment) {
  spec rows = engine.rows()
  claim if every row in rows { row.time < moment } {
    pending_at(rows, moment) == 0
      and logged_by(rows, moment) == (engine.checkpoints.last()?.total else 0)
  }

  unfold pending_at(rows, moment)
  if (every row in rows { row.time < moment }) and engine.checkpoints.last() is some(last) {
    prove last.position(rows) == rows.size - 1
    logged_before_a_row(rows, moment, rows.size)
  }
}
