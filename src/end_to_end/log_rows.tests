// Builds the parts of a truck's logs for the tests that run the whole command.
import /src/helpers { minute }

// A part of a truck's logs, without their headers. It has a temperature log if any part has one.
pub data LogRows { levels: Text = "", engine: Text = "", temperatures: Text? = none }

// Each word of `readings` has the heights of one row, with - for an empty cell.
pub fn standing(from_minute: Int, readings: Str, interval: Duration = 1m) -> LogRows {
  var rows = LogRows {}
  for i, heights in readings.words().list() {
    rows.levels.add(
      "{(minute(from_minute) + interval * i).seconds()},0,{heights.replace("-", "")}\n"
    )
  }

  rows
}

// Just enough readings for one level.
pub fn steady(from_minute: Int, heights: Str) -> LogRows {
  standing(from_minute, "{heights} ".repeat(5))
}

// A truck that doesn't move, with a level from each (minute, height).
pub fn parked(levels: [(Int, Int)]) -> List<LogRows> {
  levels.map(((from_minute, height)) => steady(from_minute, "{height}"))
}

// Five rows at rest, with no reading of the tank.
pub fn unplugged(from_minute: Int) -> LogRows { steady(from_minute, "-") }

// The engine logs these milliliters every `interval` minutes, including both ends, though its first
// row may differ. The sensor log has no readings, and leaves the last minute free for a stop.
pub fn driving(
  from_minute: Int,
  to_minute: Int,
  milliliters: Int = 2500,
  interval: Int = 5,
  first_row: Int? = none,
  tank_count: Int = 1,
) -> LogRows {
  var rows = LogRows {}
  for i in 0..=(to_minute - from_minute) / interval {
    now = from_minute + i * interval
    used = if i == 0 { first_row else milliliters } else { milliliters }
    rows.engine.add("{minute(now).seconds()},{used}\n")
    if now < to_minute {
      rows.levels.add("{minute(now).seconds()},80{",".repeat(tank_count)}\n")
    }
  }

  rows
}

// Each row is a minute and its cells.
pub fn temperatures_at(rows: [(Int, Str)]) -> LogRows {
  LogRows { temperatures: rows.map(((at, cells)) => "{minute(at).seconds()},{cells}\n").join("") }
}

// A drive that the engine log misses.
pub fn unmetered(from_minute: Int, to_minute: Int) -> LogRows {
  LogRows { ..driving(from_minute, to_minute), engine: "" }
}

// The level falls by 70 liters less than the engine burns.
pub fn after_a_gain_of_70() -> List<LogRows> {
  [steady(0, "400"), driving(5, 604, 500, interval: 1), steady(605, "170")]
}
