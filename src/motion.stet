// When a truck stood still, and when it may have been moving.
import ./units { Span }

// A truck that stands still for longer than this at a stretch counts as parked.
const max_brief_stop = 30m

// `logged` runs from the first row of the sensor log to the last. A stand runs from the first to
// the last of consecutive rows at rest.
pub type Motion { logged: Span?, pub readonly stands: List<Span> }

pub fn Motion.new() -> Motion { Motion { logged: none, stands: [] } }

// Adds the log's next rows, which are all moving or all at rest.
pub fn Motion.add(edit self, rows: Span, is_moving: Bool) {
  if not is_moving {
    if @stands.last() is some(stand) and stand.to == @logged?.to {
      @stands[@stands.size - 1].to = rows.to
    } else {
      @stands.push(rows)
    }
  }

  @logged = Span { from: @logged?.from else rows.from, to: rows.to }
}

// The times when the truck may have been moving. Each reaches to the readings on either side of
// it, since nothing says when between two readings the truck started or stopped.
pub fn Motion.drives(self) -> List<Span> {
  logged = @logged else return []
  var drives = List<Span>(), from = logged.from
  for stand in @stands {
    if from < stand.from { drives.push(Span { from, to: stand.from }) }
    from = stand.to
  }

  if from < logged.to or @stands.is_empty() { drives.push(Span { from, to: logged.to }) }
  drives
}

pub spec fn Motion.stood_long(self, span: Span) -> Bool {
  any stand in @stands { min(stand.to, span.to) - max(stand.from, span.from) > 30m }
}

// Only the part of a stand that's within the span counts, and it needn't have given any level.
pub fn Motion.was_parked_during(self, span: Span) -> Bool {
  claim if @is_in_order() { result == @stood_long(span) }

  for stand in @stands[@stands.partition_point(stand => stand.to <= span.from)..] {
    if min(stand.to, span.to) - max(stand.from, span.from) > max_brief_stop { return true }
    if stand.from >= span.to { break }
  }

  false
}

pub spec fn Motion.is_in_order(self) -> Bool {
  every later in 0..@stands.size {
    every earlier in 0..later {
      @stands[earlier].from <= @stands[later].from and @stands[earlier].to <= @stands[later].to
    }
  }
}
