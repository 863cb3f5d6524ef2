// Lengths are kept in micrometres, and people read them in millimetres.

pub fn in_mm(micrometres: F64, places: Int = 2) -> Text {
  // Adding zero turns a negative zero into a plain one.
  ((micrometres / 1000.0).round_to(places) + 0.0).to_fixed(places)
}

pub fn mm(micrometres: Int) -> Text { "{in_mm(F64(micrometres))} mm" }

expect mm(1450) == "1.45 mm" and mm(-300) == "-0.30 mm"
expect in_mm(-4.0) == "0.00" and in_mm(12_360.0, places: 1) == "12.4"

pub fn degrees(angle: F64) -> Text { (angle.round_to(1) + 0.0).to_fixed(1) }

expect degrees(-0.04) == "0.0" and degrees(-12.36) == "-12.4"
