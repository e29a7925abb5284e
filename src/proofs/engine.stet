// Why a few checkpoints give the same answers as the whole log.
part of engine

spec fn logged_by(rows: [EngineRow], moment: Moment) -> Int {
  rows.sum(row => if row.time <= moment { Int(row.used) } else { 0 })
}

proof fn total_goes_on(rows: [EngineRow], start: Int, amounts: [u32]) {
  require 0 <= start <= rows.size - amounts.size,
    every i, amount in amounts { rows[start + i].used == amount }
  decreases amounts.size
  claim rows[..start + amounts.size].sum(row => Int(row.used))
    == rows[..start].sum(row => Int(row.used)) + amounts.sum()

  if amounts.size > 0 { total_goes_on(rows, start, amounts[..amounts.size - 1]) }
}

spec fn Checkpoint.position(self, rows: [EngineRow]) -> Int {
  opaque

  require @is_from(rows)
  claim @is_row(rows, result)

  range_list(0, rows.size).find_where(at => @is_row(rows, at)) else 0
}

proof fn checkpoints_stay(
  checkpoints: [Checkpoint],
  last: Checkpoint,
  rows: [EngineRow],
  longer: [EngineRow],
) {
  require are_from(checkpoints, rows),
    rows.is_prefix_of(longer),
    last.is_row(longer, longer.size - 1)
  claim are_from(checkpoints, longer), last.is_from(longer)
}

proof fn checkpoint_answers(checkpoint: Checkpoint, rows: [EngineRow], moment: Moment) {
  spec pending = if checkpoint.time == moment { 0 } else { Int(checkpoint.used) }

  require times_rise(rows), checkpoint.is_from(rows), checkpoint.follows(moment)

  claim pending_at(rows, moment) == pending, logged_by(rows, moment) == checkpoint.total - pending
  claim every row in rows { row.time < moment or checkpoint.time <= row.time }

  at = checkpoint.position(rows)
  prove every i, row in rows { (row.time < moment) == (i < at) }
}
