// A simulated truck with a box tank. It knows how much fuel it really has, and logs what its
// imperfect sensor, engine meter and tills would say.
import random
import ./engine { EngineLog }
import ./helpers { minute }
import ./matching { Receipt }
import ./plain { LevelLog }
import ./thermometer { Reading }

const seconds_per_reading = 10
const readings_per_minute = 60 / seconds_per_reading

// `fuel` is in milliliters, `tilt` and `slosh` in tenths of a millimeter, and the excesses in
// basis points. `fuel` is as at 15 degrees. Temperatures are in tenths of a degree, and the fuel's
// moves toward `heading_for` by 3 degrees an hour.
pub data Simulator {
  rng: random.Rng,
  sensor_excess: Int = 0,
  meter_excess: Int = 0,
  is_engine_logged: Bool = true,
  fuel: Int = 400_000,
  tilt: Int = 0,
  slosh: Int = 0,
  temperature: Int = 150,
  heading_for: Int = 150,
  thermometer_error: Int = 0,
  is_temperature_logged: Bool = false,
  temperature_log: List<Reading> = [],
  level_log: LevelLog = LevelLog { times: [], is_moving: [], heights: [[]] },
  engine_log: EngineLog = EngineLog { times: [], used: [] },
  receipts: List<Receipt> = [],
}

pub fn Simulator.new(seed: Int) -> Simulator { Simulator { rng: random.new(seed) } }

pub fn Simulator.now(self) -> Moment {
  minute(0) + Duration.from_seconds(seconds_per_reading * @level_log.times.size)
}

fn Simulator.tick(edit self, is_moving: Bool, burned: Int, added: Int) {
  @fuel += added - burned
  @slosh = if is_moving { 400 } else { @slosh * 2 / 3 }
  if @level_log.times.size % (2 * readings_per_minute) == 0 {
    @temperature += (@heading_for - @temperature).sign()
  }

  if @is_temperature_logged {
    @temperature_log.push(Reading { time: @now(), temperature: @temperature + @thermometer_error })
  }

  volume = @fuel * 1_000_000 / (1_000_000 - 85 * (@temperature - 150))
  height =
    volume * (10_000 + @sensor_excess) / 1_000_000 + @tilt + @rng.between(-@slosh - 8, @slosh + 8)
  if burned > 0 and @is_engine_logged {
    @engine_log.times.push(@now())
    @engine_log.used.push(u32(burned * (10_000 + @meter_excess) / 10_000))
  }

  // The float stops at the ends of its range. When it's covered, it still flickers.
  highest = if @level_log.times.size % 5 == 0 { 6995 } else { 7000 }
  @level_log.times.push(@now())
  @level_log.is_moving.push(is_moving)
  @level_log.heights[0].push(u16(height.clamp(0, highest)))
}

// Burns about a liter a minute, and ends on a slope that's within the sensor's accuracy.
pub fn Simulator.drive(edit self, minutes: Int) {
  for _ in 0..minutes * readings_per_minute { @tick(true, @rng.between(100, 230), 0) }
  @tilt = @rng.between(-30, 30)
}

pub fn Simulator.park(edit self, minutes: Int, is_idling: Bool = false) {
  for _ in 0..minutes * readings_per_minute {
    @tick(false, if is_idling { 8 } else { 0 }, 0)
  }
}

// Pumps 60 liters a minute.
pub fn Simulator.pump(edit self, liters: Int) {
  for _ in 0..liters / 10 { @tick(false, 0, 10_000) }
  @tick(false, 0, liters % 10 * 1000)
}

// Siphons 6 liters a minute, which is slow enough for the level to look steady.
pub fn Simulator.siphon(edit self, liters: Int) {
  for _ in 0..liters { @tick(false, 0, -1000) }
}

// The till is in any European time zone, and a few minutes off.
pub fn Simulator.pay(edit self, liters: Int) {
  time = @now() + 1h * @rng.between(0, 3) + 1m * @rng.between(-9, 9)
  volume = u32(liters * @rng.between(996, 1004))
  @receipts.push(Receipt { id: "R{@receipts.size + 1}", place: "Zgorzelec", time, volume })
}
