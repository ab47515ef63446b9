test "a glow fades to 1/e in its decay time" {
  expect fading(500, 500.0).kept.is_near(0.367879441, 1e-9)
  expect fading(500, 500.0).shown.is_near(0.632120559, 1e-9)
  expect fading(500, 0.0) == Fading { shown: 0.0, kept: 1.0 }
  expect fading(1, 9e18) == Fading { shown: 1.0, kept: 0.0 }
}

test "a pulse fades as a thousand small charges would" (duration: u8, time_left: u8) {
  var kept = 0.0
  for part in 0..1000 {
    age = F64(time_left) + F64(duration) * (F64(part) + 0.5) / 1000.0
    kept += (-age / 40.0).exp() / 1000.0
  }

  pulse = fading_of_pulse(40, F64(duration), F64(time_left))
  expect pulse.kept.is_near(kept, 1e-6) and pulse.shown.is_near(1.0 - kept, 1e-6)
}

test "no share of a pulse is negative" (decay: Decay, duration: Size, time_left: Size) {
  pulse = fading_of_pulse(decay, F64(duration), F64(time_left))
  expect pulse.shown >= 0.0 and pulse.kept >= 0.0
}
