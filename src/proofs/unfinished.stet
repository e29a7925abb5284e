// The terms in which the claims about unfinished fill-ups are stated.
part of unfinished

// Whether the sensor log goes on for over 15 minutes after the truck's last level, and that's at
// the stop where this fill-up ends, at most an hour later.
pub spec fn is_cut_short(refueling: Refueling, last: Level, motion: Motion) -> Bool {
  end = refueling.fill_up.after
  end.stop == last.stop
    and last.time - end.time <= 60m
    and motion.rows.last() is some(row)
    and row.time - last.time > 15m
}
