test "every circle that's a fifth of a radius across, ahead of a push's center, has a spot in it" {
  for i in 0..=180 {
    for j in -180..=180 {
      center = Point(F64(i), F64(j)).times(0.005)
      if center.x < 0.1 or center.length() > 0.9 { continue }
      expect spots.any(spot => spot.minus(center).length_squared() < 0.09 * 0.09)
    }
  }
}
