import ./helpers { level }

// From 100 liters, 400 are bought and 50 burned. The uncertainty comes to 9 liters.
fn closing_at(milliliters: Int, is_complete: Bool = true) -> Balance {
  Balance(
    level(0, 0, 100),
    Intake { bought: 400_000, unreceipted: 0, uncertainty: 2000 },
    Burn { volume: 50_000, uncertainty: 1000, is_complete },
    Level { ..level(60, 1, 0), volume: milliliters },
  )
}

test "the verdict turns one milliliter past the uncertainty" {
  expect closing_at(440_999).unexplained == 9001
  expect [440_999, 441_000, 450_000, 459_000, 459_001].map(ml => closing_at(ml).verdict())
    == [:loss, :within_uncertainty, :within_uncertainty, :within_uncertainty, :surplus]
}

test "fuel that the engine may have burned unlogged isn't called a loss" {
  expect closing_at(100_000, is_complete: false).verdict() == :engine_log_gap
}
