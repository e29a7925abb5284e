// Fill-ups that are judged again over their visits.
import server/scenarios
import ./fleets { TestFleet, golden_report, one_truck }
import ./log_rows { LogRows, after_a_gain_of_70, driving, parked, steady, unplugged }

// The nozzle cuts out at 560 liters, and the driver adds 6 once the foam has settled.
fn topped_up() -> List<LogRows> {
  parked([(0, 200), (10, 560), (15, 560), (20, 566), (25, 566)])
}

test "topping up after the foam settles is no loss, but cans beside it are" with scenarios {
  (report, liters) = each(("foam.txt", 371), ("foam-and-cans.txt", 421))
  logs = topped_up() + [steady(30, "571")]
  receipts = "R1,WA1,2027-01-04 00:30,{liters},Kutno\n"
  expect TestFleet { trucks: [logs], receipts }.run() == golden_report(report)
}

test "two cards may divide a purchase otherwise than its two goes do" with scenarios {
  trucks = [400, 350].map(paused_at => {
    parked([(0, 200), (10, paused_at), (40, paused_at), (50, 500)])
  })

  receipts = """
    R1,WA1,2027-01-04 00:55,220,Kutno
    R2,WA1,2027-01-04 00:56,80,Kutno
    R3,WA2,2027-01-04 00:55,120,Kutno
    R4,WA2,2027-01-04 00:56,180,Kutno
    """
  expect TestFleet { trucks, receipts }.run() == golden_report("two-cards.txt")
}

test "a visit ends at most 60 minutes after its fill-up" with scenarios {
  trucks = [70, 71].map(last => topped_up() + [steady(last, "572")])
  receipts = "R1,WA1,2027-01-04 00:10,376,Kutno\nR2,WA2,2027-01-04 00:10,376,Kutno\n"
  expect TestFleet { trucks, receipts }.run() == golden_report("visit-ends.txt")
}

test "a visit is widened to the whole of a fill-up that has a level in it" with scenarios {
  trucks = [
    parked([(0, 200), (10, 350), (70, 350), (80, 500)]),
    parked([(0, 200), (10, 400), (70, 400), (80, 500)]),
    parked([(0, 200), (10, 350), (71, 350), (81, 500)]),
  ]
  receipts = """
    R1,WA1,2027-01-04 01:25,120,Kutno
    R2,WA1,2027-01-04 01:26,180,Kutno
    R3,WA2,2027-01-04 01:25,220,Kutno
    R4,WA2,2027-01-04 01:26,80,Kutno
    R5,WA3,2027-01-04 01:25,120,Kutno
    R6,WA3,2027-01-04 01:26,180,Kutno
    """
  expect TestFleet { trucks, receipts }.run() == golden_report("visit-widened.txt")
}

test "a visit that's a loss is listed with its own amount, despite its trip's surplus"
    with scenarios {
  logs = after_a_gain_of_70()
    + parked([(730, 170), (740, 500), (745, 500), (750, 506), (755, 506), (760, 511)])
  receipts = "R1,WA1,2027-01-04 12:40,400,Kutno\n"
  expect TestFleet { trucks: [logs], receipts }.run() == golden_report("visit-after-a-surplus.txt")
}

test "a fill-up's loss stands if as much is missing over its visit" with scenarios {
  trucks = [
    [steady(0, "200"), driving(5, 24, 1000, interval: 1)]
      + parked([(25, 200), (45, 200), (55, 560)]),
    parked([(0, 100), (10, 400), (30, 400), (40, 500)]),
  ]
  receipts = "R1,WA1,2027-01-04 00:55,400,Kutno\nR2,WA2,2027-01-04 00:10,310,Kutno\n"
  expect TestFleet { trucks, receipts }.run() == golden_report("visit-no-better.txt")
}

test "a fill-up's loss stands if more is missing over its visit" with scenarios {
  logs = after_a_gain_of_70() + parked([(730, 170), (740, 500), (760, 495)])
  receipts = "R1,WA1,2027-01-04 12:20,360,Kutno\n"
  expect TestFleet { trucks: [logs], receipts }.run() == golden_report("visit-worse.txt")
}

// 150 liters go in, and half an hour later the 500 that fill the tank to the brim.
test "a visit's surplus may explain cards at the brim, but hides no theft from it" with scenarios {
  (first_card, second_card, left, listed) = each(
    (120, 530, 699, "losses: none"),
    (120, 500, 670, "WA1 1 30.000 8.900"),
    (120, 500, 600, "WA1 1 100.000 8.900"),
    (142, 500, 600, "WA1 1 92.000 9.610"),
  )
  logs = parked([(0, 50), (10, 200), (40, 200), (50, 700), (600, left)])
  expect one_truck(logs, [(10, first_card), (50, second_card)]).report().contains(listed)
}

test "a visit explains two cards at the brim, but not a theft from that full tank" with scenarios {
  trucks = [570, 599].map(left => parked([(0, 50), (10, 200), (40, 200), (50, 600), (600, left)]))
  receipts = """
    R1,WA1,2027-01-04 00:10,120,Kutno
    R2,WA1,2027-01-04 00:50,400,Kutno
    R3,WA2,2027-01-04 00:10,120,Kutno
    R4,WA2,2027-01-04 00:50,430,Kutno
    """
  expect TestFleet { trucks, receipts }.run() == golden_report("visit-at-the-brim.txt")
}

test "a fill-up that its visit explains isn't unfinished, and keeps no other from being so"
    with scenarios {
  explained = one_truck(topped_up() + [steady(30, "571"), unplugged(200)], [(10, 371)]).report()
  expect explained.contains("losses: none") and explained.contains("check: none")

  logs = topped_up() + parked([(30, 571), (300, 571), (310, 671)]) + [unplugged(400)]
  report = one_truck(logs, [(10, 371), (310, 150)]).report()
  expect report.contains("losses: none") and report.contains("50.000 unfinished fill-up")
}
