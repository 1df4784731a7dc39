// What tests/reference.tests is told, from modules that it can't import.

import ./badges
import ./shapes { Outline }

pub type Badge = badges.Badge

pub fn badge(outline: Outline, left: F64, right: F64) -> Badge {
  badges.Badge.of(outline, left, right) catch _ { panic("the badge fits") }
}
