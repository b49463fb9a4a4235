// A batch's drying is judged by the air that was ordered for it, however its reports came.
import json
import server/scenarios
import ./scene { start_shift }
import ./test_rig { Rig, with_rig }

with scenarios

// Reports at minute 0, and not again until this minute. Returns the kilowatts that it then gets.
fn Rig.resumes_at(edit self, minute: Int) -> ignorable F64 {
  @reports()
  for _ in 0..minute { @dries() }
  @reports()
}

test "an outage delays the finish by just the warm air that was missed" {
  (resumed, finish) = each((11, 239.0), (30, 254.0))
  with_rig(rig => {
    rig.resumes_at(resumed)
    expect (rig.finishing_minute() - finish).abs() <= 2.0
    rig.runs(15)
    expect (rig.finishing_minute() - finish).abs() <= 2.0
  })
}

test "a short outage doesn't cost a batch the heat that it needs for its shift" {
  with_rig(rig => {
    start_shift(rig.officer, "r1", rig.loaded_at + 240m)
    expect rig.resumes_at(11) > 175.0
    rig.runs(229)
    expect (rig.true_moisture() - 58.0).abs() <= 0.2
  })
}
