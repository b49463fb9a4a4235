import ./units { Kilograms }

// Dries 1,000 kg of leaf in air of power 1, at one of `responses` in each hour.
fn dried(responses: [F64]) -> (Curve, Leaf) {
  var curve = Curve(), leaf = Leaf(1000, 78), water = 780.0
  curve.add_weighing(Moment.epoch(), Dried())
  for hour, response in responses {
    water *= (-response).exp()
    shown = Kilograms.from_float(220.0 + water, :half_even) else panic("that's a number")
    lighter = leaf.weighed(shown) else panic("only water was lost")
    curve.add_exposure(1.0, 1h)
    curve.add_weighing(Moment.epoch() + (hour + 1) * 1h, Dried().plus(leaf, lighter))
    leaf = lighter
  }

  (curve, leaf)
}

test "a new batch is taken to be typical" {
  (curve, leaf) = dried([])
  expect curve.percent_per_hour() is none
  expect curve.exposure_needed(leaf, 58).to_fixed(1) == "9.4"
}

test "a batch's own response is learned, and its early hours are forgotten" {
  response = each(0.05, 0.1, 0.3)
  (curve, _) = dried([0.2, 0.2, response, response])
  expect (curve.response() / response - 1.0).abs() < 0.03
}

test "the rate is the last hour's fall in moisture" {
  // The water falls from 638.6 kg to 577.8 kg, so the moisture falls from 74.38% to 72.43%.
  expect dried([0.2, 0.1]).0.percent_per_hour()?.to_fixed(2) == "1.95"
}

test "leaf at or past its target needs no more air" {
  expect Curve().exposure_needed(Leaf(500, 58), each(58, 60)) == 0.0
}

test "leaf that gains water needs more air than typical leaf" {
  (curve, leaf) = dried([-0.01])
  expect curve.exposure_needed(leaf, 58) > Curve().exposure_needed(leaf, 58)
}
