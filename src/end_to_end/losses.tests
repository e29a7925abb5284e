// Which loss a trip is listed for, and where it's placed.
import server/scenarios
import /src/helpers { minute }
import ./fleets { TestFleet, golden_report }
import ./log_rows { LogRows, after_a_gain_of_70, driving, parked, standing, steady }

test "a theft that the rest of its trip hides is listed by its own two levels" with scenarios {
  robbed: List<LogRows> = [
    steady(0, "150"),
    steady(10, "550"),
    steady(300, "550"),
    steady(320, "450"),
  ]
  in_a_pause: List<LogRows> = [
    steady(0, "100"),
    steady(5, "400"),
    steady(10, "250"),
    steady(15, "400"),
  ]
  receipts = """
    R1,WA1,2027-01-04 01:09,300,Kutno
    R2,WA2,2027-01-04 01:09,320,Kutno
    R3,WA3,2027-01-04 01:09,280,Kutno
    R4,WA4,2027-01-04 01:09,300,Kutno
    """
  fleet = TestFleet { trucks: [robbed, robbed, robbed, in_a_pause], receipts }
  expect fleet.run() == golden_report("hidden-in-a-trip.txt")
}

test "a drive's surplus hides no theft at the pump" with scenarios {
  over_metered: List<LogRows> = [
    steady(0, "550"),
    driving(5, 604, 680, interval: 1),
    steady(605, "150"),
  ]
  trucks = [
    after_a_gain_of_70() + parked([(1150, 170), (1160, 500)]),
    over_metered + [steady(615, "526")],
    over_metered + [steady(615, "541.6")],
  ]
  receipts = """
    R1,WA1,2027-01-04 19:20,400,Kutno
    R2,WA2,2027-01-04 10:15,400,Kutno
    R3,WA3,2027-01-04 10:15,400,Kutno
    """
  expect TestFleet { trucks, receipts }.run() == golden_report("short-after-a-surplus.txt")
}

test "another fill-up's surplus hides no theft at the pump, and none hides one from a full tank"
    with scenarios {
  trucks = [
    parked([(0, 50), (10, 350), (555, 350), (565, 550)]),
    after_a_gain_of_70() + parked([(730, 170), (740, 600), (1285, 530)]),
  ]
  receipts = """
    R1,WA1,2027-01-04 00:10,200,Kutno
    R2,WA1,2027-01-04 09:25,300,Kutno
    R3,WA2,2027-01-04 12:20,430,Kutno
    """
  expect TestFleet { trucks, receipts }.run() == golden_report("short-beside-a-surplus.txt")
}

test "a trip and its drain each allow for a sensor that was found to read low" with scenarios {
  var logs: List<LogRows> = [steady(0, "470")]
  for start in [0, 756, 1512] {
    logs.push(driving(start + 5, start + 605, first_row: 0))
    logs.append(parked([(606, 188), (676, 188), (686, 470), (756, 470)].map(((at, height)) => {
      (start + at, height)
    })))
  }

  logs.extend([driving(2273, 2873, first_row: 0), steady(2874, "188"), steady(3354, "141")])
  receipts = """
    R1,WA1,2027-01-04 11:26,300,Kutno
    R2,WA1,2027-01-05 00:02,300,Kutno
    R3,WA1,2027-01-05 12:38,300,Kutno
    """
  fleet = TestFleet { trucks: [logs], receipts }
  expect fleet.run() == golden_report("drain-with-a-low-sensor.txt")
}

// The logger is off from minute 4, while 60 liters go. It takes one reading before the drive.
fn robbed_until(start: Int) -> List<LogRows> {
  [
    steady(0, "400"),
    standing(start, "340"),
    driving(start + 1, start + 16),
    steady(start + 17, "330"),
  ]
}

test "a theft while the logger is off isn't put down to the road alone" with scenarios {
  expect TestFleet { trucks: [robbed_until(600)] }.run() == golden_report("night.txt")
}

test "a theft from a brimming tank at night isn't put down to the fill-up alone" with scenarios {
  logs = [steady(0, "200"), steady(10, "600"), steady(300, "600"), steady(600, "550")]
  receipts = "R1,WA1,2027-01-04 01:09,410,Kutno\n"
  expect TestFleet { trucks: [logs], receipts }.run() == golden_report("night-at-the-brim.txt")
}

test "standing for 30 minutes of a loss's time isn't parking, but 31 is" with scenarios {
  fleet = TestFleet { trucks: [robbed_until(32), robbed_until(33)] }
  expect fleet.run() == golden_report("half-an-hour.txt")
}

// With its engine off, the truck reads 3 km/h for this many minutes. Later, 100 liters go.
fn robbed_after_stray_speeds(count: Int) -> List<LogRows> {
  strays = List.filled_by(count, i => LogRows { levels: "{minute(105 + i).seconds()},3,500\n" })
  [LogRows { ..steady(0, "500"), engine: "{minute(0).seconds()},0\n" }, steady(100, "500")]
    + strays
    + parked([(105 + count, 500), (300, 500), (310, 400)])
}

test "a stray speed makes no gap, but a drive of three minutes does" with scenarios {
  fleet = TestFleet { trucks: [robbed_after_stray_speeds(1), robbed_after_stray_speeds(2)] }
  expect fleet.run() == golden_report("stray-speed.txt")
}
