// Batches that are recorded while their leaf is still being spread.
import server/scenarios { wait }
import ./scene { start_shift }
import ./test_rig { with_rig }
import ./units { Kilograms }

test "leaf that's still being spread isn't water gained" with scenarios {
  first_weight = each(900, 0)
  with_rig(rig => {
    start_shift(rig.officer, "r1", rig.loaded_at + 12h)
    for weight in first_weight..1000 by 100 {
      expect rig.controller.reports(Kilograms(weight)).status() == 200
      wait(1m)
    }

    for minute in (1000 - first_weight) / 100..=60 {
      expect 37.0 <= rig.reports() <= 40.0
      if minute == 30 {
        expect 1.3 <= rig.drying_rate() <= 1.5
        expect (rig.finishing_minute() - 720.0).abs() <= 5.0
      }

      rig.dries()
    }
  })
}
