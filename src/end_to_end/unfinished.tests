// Fill-ups that may have gone on after the truck's last level.
import server/scenarios
import ./fleets { TestFleet, golden_report, one_truck }
import ./log_rows {
  LogRows, driving, parked, standing, steady, temperatures_at, unmetered, unplugged,
}

// The tank is at the brim, with a row for each minute, including both ends.
fn brimming(from: Int, to: Int) -> LogRows { standing(from, "600 ".repeat(to - from + 1)) }

test "a fill-up is unfinished if the logs end before its last level" with scenarios {
  paused = parked([(0, 200), (10, 450)])
  trucks = [
    paused + [brimming(20, 139)],
    paused + [driving(15, 134, 500, interval: 1)],
    paused + [steady(70, "450"), brimming(80, 88)],
  ]
  receipts = """
    R1,WA1,2027-01-04 00:20,400,Kutno
    R2,WA2,2027-01-04 00:14,350,Kutno
    R3,WA3,2027-01-04 01:20,400,Kutno
    """
  expect TestFleet { trucks, receipts }.run() == golden_report("unfinished.txt")
}

test "a loss stands if the logs end within 15 minutes or after an hour's pause, or it's a theft"
    with scenarios {
  paused = parked([(0, 200), (10, 450)])
  trucks = [
    paused + [brimming(20, 27)],
    paused + [steady(71, "450"), brimming(80, 139)],
    parked([(0, 330), (300, 230)]) + [
      driving(305, 364, 500, interval: 1),
      steady(365, "200"),
      steady(375, "450"),
      brimming(385, 444),
    ],
  ]
  receipts = """
    R1,WA1,2027-01-04 00:20,400,Kutno
    R2,WA2,2027-01-04 01:20,400,Kutno
    R3,WA3,2027-01-04 06:25,400,Kutno
    """
  expect TestFleet { trucks, receipts }.run() == golden_report("finished.txt")
}

// What keeps the logs from having a level once the driver has pumped the rest.
type Ending = at_the_brim | on_the_road | sensor_unplugged

// A purchase at two goes. The logs go on for `16 + beyond` minutes after the pause's last level.
data LastPurchase { rest: u8, pause: Pause, ending: Ending, beyond: u8 }

type Pause = Int where 5 <= it <= 60

// When 50 liters go, if they do.
type Robbery = trip_before | same_trip

test "fuel that goes in after the last level is to check, and neither makes nor hides a loss" (
  last: LastPurchase,
  robbery: Robbery?,
  has_surplus: Bool,
) with scenarios {
  (rest, end) = (10 + Int(last.rest) % 200, 448 + last.pause + Int(last.beyond))
  left = if robbery == :trip_before { 350 } else { 400 }

  // The drive's surplus is too long before the purchase to be taken in.
  arrived = left - 150 + if has_surplus { 30 } else { 0 }
  before = arrived - if robbery == :same_trip { 50 } else { 0 }
  logs = parked([(0, 400), (10, left)])
    + [driving(15, 314, 500, interval: 1)]
    + parked([(315, arrived), (425, before), (430, before + 250), (430 + last.pause, before + 250)])
    + [
      match last.ending {
        :at_the_brim => standing(435 + last.pause, "700 ".repeat(end - 434 - last.pause))
        :on_the_road => driving(435 + last.pause, end + 1, 500, interval: 1)
        :sensor_unplugged => standing(end, "-")
      },
    ]
  summary = one_truck(logs, [(435, 250 + rest)]).summary()
  expect summary.contains("losses: none") == (robbery is none)
  expect summary.contains("unfinished fill-up Sensors") == (robbery != :same_trip)
}

// A truck that buys 400 liters at this minute, and then gives no level for hours.
fn with_no_last_level(logs: [LogRows], bought_at: Int = 15) -> TestFleet {
  one_truck(logs + [unplugged(bought_at + 200)], [(bought_at, 400)])
}

test "a fill-up isn't unfinished if it has a full tank, or a later stop has a level"
    with scenarios {
  brimmed = parked([(0, 300), (10, 700), (20, 550)])
  expect with_no_last_level(brimmed).summary().contains("WA1 1 150.000 8.400")
  moved_on = parked([(0, 200), (10, 450)]) + [driving(15, 16, 500, interval: 1), steady(17, "449")]
  expect with_no_last_level(moved_on).summary().contains("WA1 1 150.000 8.900")
}

test "an unfinished trip is in no run of trips, and its total may still be a loss" with scenarios {
  var logs: List<LogRows> = [steady(0, "300")]
  for (start, height) in [(10, 295), (20, 290), (30, 290)] {
    logs.extend([driving(start - 5, start, 0), steady(start, "{height}")])
  }

  summary = with_no_last_level(logs + [steady(40, "540")], 40).summary()
  expect summary.contains("WA1 1-2 10.000 6.400")
  expect summary.contains("150.000 unfinished fill-up") and summary.contains("8.400 LOSS All")
}

test "two fill-ups may be unfinished, but an earlier one's loss stands" with scenarios {
  (second, is_loss) = each((65, false), (75, true))
  logs = parked([(0, 100), (10, 300), (second - 10, 300), (second, 550)])
  summary = one_truck(logs + [unplugged(200)], [(10, 230), (second, 400)]).summary()
  expect summary.contains("losses: none") != is_loss
  expect summary.contains("unfinished fill-up") != is_loss
}

test "an unfinished trip that lacks a temperature stays unfinished, and one with a gap stays a gap"
    with scenarios {
  trucks = [
    parked([(0, 200), (10, 450)]) + [unplugged(100), temperatures_at([(100, "15")])],
    [steady(0, "230"), unmetered(5, 65)] + parked([(65, 200), (75, 450)]) + [unplugged(165)],
  ]
  receipts = "R1,WA1,2027-01-04 00:10,400,Kutno\nR2,WA2,2027-01-04 01:15,400,Kutno\n"
  expect TestFleet { trucks, receipts }.run() == golden_report("unfinished-or-a-gap.txt")
}
