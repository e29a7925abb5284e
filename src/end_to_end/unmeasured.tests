// The logged time before a truck's first level, and after its last.
import server/scenarios
import /src/cells { date_and_time }
import /src/helpers { minute }
import ./fleets { TestFleet, golden_report, one_truck }
import ./log_rows { LogRows, driving, parked, standing, steady, unmetered, unplugged }

test "what's burned after the sensor is unplugged is listed" with scenarios {
  logs = parked([(0, 500), (10, 500)])
    + [driving(60, 300, 3125, first_row: 0), unplugged(300), unplugged(596)]
  receipts = "R1,WA1,2027-01-04 05:10,200,Kutno\nR2,WA1,2027-01-05 09:20,300,Kutno\n"
  expect TestFleet { trucks: [logs], receipts }.run() == golden_report("unplugged.txt")
}

test "over six hours before the first level, or with no level at all, are listed" with scenarios {
  trucks: List<List<LogRows>> = [
    [
      LogRows { ..driving(0, 60, first_row: 0), levels: "" },
      steady(359, "500"),
      steady(369, "400"),
    ],
    [steady(0, "500"), steady(10, "500"), unplugged(368)],
    [unplugged(0), unplugged(416)],
  ]
  receipts = "R1,WA2,2027-01-04 03:20,80,Kutno\nR2,WA3,2027-01-04 03:20,90,Kutno\n"
  expect TestFleet { trucks, receipts }.run("--summary") == golden_report("no-level.txt")
}

// Where a log's first and last rows are, in hours before the first level and after the last.
data Reach { before: Hours, after: Hours }

type Hours = Int where 1 <= it <= 8

type LevelCount = Int where 0 <= it <= 2

test "over six logged hours beyond the levels are listed, with their burn and purchases" (
  sensor: Reach,
  engine: Reach?,
  level_count: LevelCount,
  purchase: Hours,
) with scenarios {
  // The levels are at minutes 600 and 610, and the engine burns a liter in each hour.
  (first, last) = (600, 590 + 10 * max(level_count, 1))
  (before, after) =
    (max(sensor.before, engine?.before else 0), max(sensor.after, engine?.after else 0))
  engine_rows = if engine is some(reach) {
    List.filled_by(reach.before, i => first - 60 * (reach.before - i))
      + List.filled_by(reach.after, i => last + 60 * (i + 1))
  } else {
    List<Int>()
  }

  logs = [unplugged(first - 60 * sensor.before)]
    + parked([(598, 500), (608, 500)][..level_count])
    + [standing(last + 60 * sensor.after, "-")]
    + engine_rows.map(at => LogRows { engine: "{minute(at).seconds()},1000\n" })
  (from, to) = (first - 60 * before, last + 60 * after)
  stretches: List<(Int, Int)> = if level_count == 0 {
    [(from, to)]
  } else {
    [(from, first), (last, to)]
  }

  listed = stretches.filter(((start, end)) => end - start > 360)
  rows = listed.map(((start, end)) => {
    times = "{date_and_time(minute(start))} {date_and_time(minute(end))}"
    "WA1 {times} no level, {engine_rows.count(at => start < at <= end)}.000 burned "
  })

  bought_at = last + 60 * purchase
  summary = one_truck(logs, [(bought_at, 100)]).summary()
  expect summary.contains(
    if rows.is_empty() { "check: none" } else { "Why {rows.join("")}Sensors" }
  )
  is_listed = listed.any(((start, end)) => start <= bought_at <= end)
  expect summary.contains(if is_listed { "100.000 no level" } else { "outside the logged time" })
  expect summary.contains("ok in part") == (level_count == 2 and not rows.is_empty())
}

test "the stretches with no level come before and after the trips to check" with scenarios {
  logs = [unplugged(0), steady(400, "500"), unmetered(410, 420), steady(421, "490"), unplugged(800)]
  summary = one_truck(logs, [(423, 100)]).summary()
  expect summary.contains(
    "06:42 no level, 0.000 burned WA1 1 2027-01-04 06:42 2027-01-04 07:03 10.000 engine log gap"
      + " WA1 2027-01-04 07:03 2027-01-04 13:24 no level"
  )
  expect summary.contains("no fill-up fits") and not summary.contains("ok in part")
}
