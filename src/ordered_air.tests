// A batch's drying is judged by the air that was ordered for it, however its reports came.
import server/scenarios
import ./scene { set_heater, start_shift }
import ./test_rig { Rig, with_rig }
import ./units { Kilograms }

with scenarios

// Reports at minute 0, and not again until this minute. Returns the kilowatts that it then gets.
fn Rig.resumes_at(edit self, minute: Int) -> ignorable F64 {
  @reports()
  for _ in 0..minute { @dries() }
  @reports()
}

test "an outage delays the finish by just the warm air that was missed" {
  (resumed, finish) = each((11, 239.0), (30, 254.0))
  with_rig(rig => {
    rig.resumes_at(resumed)
    expect (rig.finishing_minute() - finish).abs() <= 2.0
    rig.runs(15)
    expect (rig.finishing_minute() - finish).abs() <= 2.0
  })
}

test "a short outage doesn't cost a batch the heat that it needs for its shift" {
  with_rig(rig => {
    start_shift(rig.officer, "r1", rig.at(240))
    expect rig.resumes_at(11) > 175.0
    rig.runs(229)
    expect (rig.true_moisture() - 58.0).abs() <= 0.2
  })
}

type Silence = Int where 1 <= it <= 25
type Lag = Int where 0 <= it <= 12
type ShiftHour = Int where 0 <= it <= 40

// After a silence, the controller sends the weight of `lag` minutes ago, which may be from before
// the loading. The heater and the roller's shift decide the air that it's then given.
data Report { silence: Silence, lag: Lag, capacity: u8, shift: ShiftHour }

test "typical leaf gets its true finish, whatever it was told and whenever it reported" (
  reports: [Report; 4],
) {
  set_time_limit(120s)
  with_rig(rig => {
    rig.reports()
    var weights: List<Kilograms> = [rig.weight()]
    for report in reports[..] + [Report { silence: 1, lag: 0, capacity: 200, shift: 0 }] {
      for _ in 0..report.silence {
        rig.dries()
        weights.push(rig.weight())
      }

      set_heater(rig.officer, report.capacity)
      start_shift(rig.officer, "r1", rig.loaded_at + report.shift * 1h)
      weight = weights.get(weights.size - 1 - report.lag) else 0
      _ = rig.obeys(rig.controller.reports_for(Clock.now() - report.lag * 1m, weight))
    }

    expect (rig.finishing_minute() - F64(weights.size - 1) - rig.minutes_needed()).abs() <= 1.0
  })
}

// The usual batch takes 238.5 minutes of full warm air, and its water falls exponentially.
fn Rig.minutes_needed(self) -> F64 {
  at_target = @dry * 58.0 / 42.0
  238.5 * (@water / at_target).ln() / (780.0 / at_target).ln()
}

test "the air that's ordered while the clock is behind still counts" {
  minutes = each(10, 40)
  with_rig(rig => {
    rig.reports()
    rig.runs(25)
    scenarios.move_clock(minutes * -1m)
    rig.reports()
    rig.runs(minutes + 1)
    expect (rig.finishing_minute() - 26.0 - rig.minutes_needed()).abs() <= 1.0
  })
}
