// The account of the fuel between two steady levels, and whether it shows a loss.
import ./bias { Bias }
import ./engine { Burn }
import ./levels { Level }
import ./units { Span }

// The fuel that went in, in milliliters. `bought` is from receipts, and `unreceipted` is what the
// sensor saw at fill-ups that have none.
pub data Intake { bought: Int, unreceipted: Int, uncertainty: Size }

// `unexplained` is positive if fuel is missing, and negative if there's more than there should be.
pub type Balance {
  pub readonly opening: Level,
  pub readonly intake: Intake,
  pub readonly burn: Burn,
  pub readonly closing: Level,
  pub readonly unexplained: Int,
  pub readonly uncertainty: Int,
}
  // It balances to the milliliter.
  claim @opening.volume + @intake.bought + @intake.unreceipted
    == @burn.volume + @unexplained + @closing.volume

  // The uncertainty covers every part of the account being off in the same direction.
  claim @uncertainty
    >= @opening.uncertainty + @intake.uncertainty + @burn.uncertainty + @closing.uncertainty

// With a `bias`, the uncertainty also covers how far off that sensor's change of level is.
pub fn Balance.new(
  opening: Level,
  intake: Intake,
  burn: Burn,
  closing: Level,
  bias: Bias? = none,
) -> Balance {
  claim result.opening == opening, result.intake == intake
  claim result.burn == burn, result.closing == closing
  claim result.uncertainty
    == opening.uncertainty
      + intake.uncertainty
      + burn.uncertainty
      + closing.uncertainty
      + if bias is some(known) {
        known.error_bound(closing.volume - opening.volume - intake.unreceipted)
      } else {
        0
      }

  // An unreceipted fill-up was measured by the same sensor, so its share of the error cancels out.
  measured_change = closing.volume - opening.volume - intake.unreceipted
  bias_error = if bias is some(known) { known.error_in(measured_change) } else { 0 }
  expected = opening.volume + intake.bought + intake.unreceipted - burn.volume
  Balance {
    opening,
    intake,
    burn,
    closing,
    unexplained: expected - closing.volume,
    uncertainty: opening.uncertainty
      + intake.uncertainty
      + burn.uncertainty
      + closing.uncertainty
      + bias_error,
  }
}

// What's missing even if every part of the account is off. It may be negative.
pub fn Balance.surely_missing(self) -> Int { @unexplained - @uncertainty }

pub fn Balance.span(self) -> Span { Span { from: @opening.time, to: @closing.time } }

pub type Verdict = within_uncertainty | loss | surplus | engine_log_gap

pub fn Balance.verdict(self) -> Verdict {
  claim (result is :loss) == (@burn.is_complete and @unexplained > @uncertainty)

  if not @burn.is_complete { return :engine_log_gap }
  if @unexplained > @uncertainty { return :loss }
  if @unexplained < -@uncertainty { :surplus } else { :within_uncertainty }
}

spec fn is_near(truth: Int, measured: Int, uncertainty: Int) -> Bool {
  measured - uncertainty <= truth <= measured + uncertainty
}

// If no fuel really went missing, and each measurement is within its uncertainty of the truth,
// then nobody is blamed. That holds even if more went in than the balance counts.
pub proof fn honest_trip_is_no_loss(trip: Balance, opening: Int, added: Int, burned: Int) {
  require is_near(opening, trip.opening.volume, trip.opening.uncertainty)
  require added >= trip.intake.bought + trip.intake.unreceipted - trip.intake.uncertainty
  require is_near(burned, trip.burn.volume, trip.burn.uncertainty)
  require is_near(opening + added - burned, trip.closing.volume, trip.closing.uncertainty)

  claim trip.verdict() is not :loss
}
