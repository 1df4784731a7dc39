import math { tau }

fn of_turns(turns: F64) -> Rotation { Rotation.of(half_angle(turns)) }

test "sines and cosines match the standard ones, all the way around" {
  for step in -2000..=2000 {
    turns = F64(step) / 1000.0
    rotation = of_turns(turns)
    expect rotation.sine.is_near((turns * tau).sin(), 1e-14)
    expect rotation.cosine().is_near((turns * tau).cos(), 1e-14)
  }
}

test "whole turns make no difference, even a great many" {
  turns = each(1.0, -7.0, 1e6, 1e14)
  expect of_turns(turns + 0.125) == of_turns(0.125)
  expect of_turns(1e300) == Rotation { sine: 0.0, versine: 0.0 }
}

test "a tiny angle keeps its precision" {
  angle = 1e-20
  rotation = of_turns(angle / tau)
  expect (rotation.sine / angle).is_near(1.0, 1e-15)
  expect (rotation.versine / (angle * angle / 2.0)).is_near(1.0, 1e-15)
}
