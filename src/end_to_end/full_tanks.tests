// Readings at the ends of a tank's table, full tanks and their refills.
import server/scenarios
import ./fleets { Tank, TestFleet, golden_report, twins }
import ./log_rows { LogRows, driving, parked, standing, steady, unmetered }

// The tank takes 420 liters, which is 20 more than its sensor can see.
fn filled_to_the_brim() -> List<LogRows> {
  [steady(0, "200"), standing(10, "600 600 599.5 600 600"), driving(15, 110), steady(111, "570")]
}

test "filling to the brim is no loss" with scenarios {
  receipts = "R1,WA1,2027-01-04 01:09,420,Kutno\n"
  expect TestFleet { trucks: [filled_to_the_brim()], receipts }.run() == golden_report("brim.txt")
}

test "cans that are filled beside a brimming tank show at the next level" with scenarios {
  receipts = "R1,WA1,2027-01-04 01:09,480,Kutno\n"
  fleet = TestFleet { trucks: [filled_to_the_brim()], receipts }
  expect fleet.run() == golden_report("brim-and-cans.txt")
}

test "twin tanks give no level while one is at the brim" with scenarios {
  logs = [
    steady(0, "200,200"),
    standing(10, "500,600 500,600 500,599.5 500,600 500,600"),
    driving(15, 110, tank_count: 2),
    steady(111, "500,570"),
  ]
  receipts = "R1,WA1,2027-01-04 01:09,720,Kutno\n"
  fleet = TestFleet { trucks: [logs], receipts, tanks: [twins] }
  expect fleet.run() == golden_report("brim-of-one-twin.txt")
}

test "one reading at the top spoils a level, but one just under it or missing doesn't"
    with scenarios {
  just_under = [steady(0, "200"), steady(10, "599.9"), driving(15, 30), steady(31, "589.9")]
  touching = [
    steady(0, "200"),
    standing(10, "599 599 600 599 599"),
    driving(15, 30),
    standing(31, "589 589 0 589 - 589 589 ".repeat(3), interval: 10s),
  ]
  receipts = "R1,WA1,2027-01-04 01:09,399.9,Kutno\nR2,WA2,2027-01-04 01:09,399,Kutno\n"
  fleet = TestFleet { trucks: [just_under, touching], receipts }
  expect fleet.run() == golden_report("near-the-brim.txt")
}

test "running below the bottom of the table is no loss" with scenarios {
  logs = [steady(0, "80"), driving(5, 100), standing(101, "50 50 50.5 50 50"), steady(111, "430")]
  receipts = "R1,WA1,2027-01-04 02:50,400,Kutno\n"
  fleet = TestFleet { trucks: [logs], receipts, bottom_mm: 50 }
  expect fleet.run() == golden_report("below-the-table.txt")
}

test "slosh that touches the top isn't a full tank" with scenarios {
  logs = [steady(0, "540"), standing(10, "600 560 600 540 600"), steady(20, "540")]
  receipts = "R1,WA1,2027-01-04 00:12,50,Kutno\n"
  expect TestFleet { trucks: [logs], receipts }.run() == golden_report("slosh-at-the-top.txt")
}

test "a top-up to the brim before a long drive matches its receipt" with scenarios {
  logs = [steady(0, "575"), steady(10, "600"), driving(15, 310), steady(311, "455")]
  receipts = "R1,WA1,2027-01-04 01:09,30,Kutno\n"
  expect TestFleet { trucks: [logs], receipts }.run() == golden_report("top-up.txt")
}

// The sensor is covered for hours, and reads `height` in the morning.
fn drained_to(height: Str) -> List<LogRows> {
  [steady(0, "200"), steady(10, "600"), steady(300, "600"), steady(600, height)]
}

test "a full tank that's drained overnight is a loss of all that went" with scenarios {
  (height, report) = each(("360", "drained.txt"), ("110", "drained-below-opening.txt"))
  receipts = "R1,WA1,2027-01-04 01:09,410,Kutno\n"
  expect TestFleet { trucks: [drained_to(height)], receipts }.run() == golden_report(report)
}

test "a drained full tank is a trip to check if the engine log misses the drive after it"
    with scenarios {
  logs = [steady(0, "200"), steady(10, "600"), unmetered(15, 110), steady(111, "110")]
  receipts = "R1,WA1,2027-01-04 01:09,410,Kutno\n"
  expect TestFleet { trucks: [logs], receipts }.run() == golden_report("drained-with-a-gap.txt")
}

test "a full tank takes just the receipts that fit it" with scenarios {
  receipts = """
    R1,WA1,2027-01-04 01:06,250,Kutno
    R2,WA1,2027-01-04 01:09,160,Kutno
    R3,WA1,2027-01-04 03:20,75,Kutno
    """
  fleet = TestFleet { trucks: [drained_to("360")], receipts }
  expect fleet.run() == golden_report("drained-split-purchase.txt")
}

test "a full second tank joins the rise in the first" with scenarios {
  logs = [
    steady(0, "200,200"),
    steady(10, "550,200"),
    steady(20, "550,600"),
    steady(600, "300,300"),
  ]
  receipts = "R1,WA1,2027-01-04 01:20,760,Kutno\n"
  fleet = TestFleet { trucks: [logs], receipts, tanks: [[Tank {}, Tank { name: "side" }]] }
  expect fleet.run() == golden_report("drained-twins.txt")
}

test "a full tank that no receipt matches counts for nothing" with scenarios {
  logs = [steady(0, "200"), steady(10, "700"), steady(20, "200")]
  receipts = "R1,WA1,2027-01-04 00:12,75,Kutno\n"
  expect TestFleet { trucks: [logs], receipts }.run() == golden_report("false-full.txt")
}

test "a false full tank doesn't keep a smaller fill-up from its receipt" with scenarios {
  logs = [steady(0, "200"), steady(10, "700"), steady(20, "300")]
  receipts = "R1,WA1,2027-01-04 00:17,100,Kutno\n"
  expect TestFleet { trucks: [logs], receipts }.run() == golden_report("false-full-at-fill-up.txt")
}

test "a false full tank doesn't take the receipt of a real fill-up that fits it less well"
    with scenarios {
  honest = parked([(0, 200), (5, 600), (10, 200), (60, 200), (70, 596)])
  robbed = parked([(0, 200), (10, 560), (60, 560)])
    + [driving(65, 185, first_row: 0)]
    + parked([(185, 500), (190, 200), (195, 600), (200, 200)])
  receipts = "R1,WA1,2027-01-04 01:15,400,Kutno\nR2,WA2,2027-01-04 00:15,400,Kutno\n"
  fleet = TestFleet { trucks: [honest, robbed], receipts }
  expect fleet.run() == golden_report("false-full-near-fill-up.txt")
}

test "a paid refill of one full twin shows the theft from it, and an unpaid one doesn't"
    with scenarios {
  logs = [
    steady(0, "200,200"),
    steady(10, "600,600"),
    steady(300, "300,600"),
    steady(600, "600,600"),
    driving(605, 804, 500, interval: 1, tank_count: 2),
    steady(805, "550,550"),
  ]
  receipts = """
    R1,WA1,2027-01-04 00:10,800,Kutno
    R2,WA1,2027-01-04 10:00,300,Kutno
    R3,WA2,2027-01-04 00:10,800,Kutno
    """
  fleet = TestFleet { trucks: [logs, logs], receipts, tanks: [twins, twins] }
  expect fleet.run() == golden_report("refilled-twin.txt")
}

test "a second purchase to the brim counts, though most of it is above the table" with scenarios {
  driven = parked([(0, 200), (10, 600)]) + [driving(15, 74, 1000, interval: 1), steady(75, "550")]
  trucks = [driven + parked([(85, 600), (385, 300)]), driven + [steady(385, "550")]]
  receipts = """
    R1,WA1,2027-01-04 00:10,410,Kutno
    R2,WA1,2027-01-04 01:25,60,Kutno
    R3,WA2,2027-01-04 00:10,410,Kutno
    R4,WA2,2027-01-04 01:25,60,Kutno
    """
  fleet = TestFleet { trucks, receipts, top_mm: 570 }
  expect fleet.run() == golden_report("refilled-above-the-table.txt")
}
