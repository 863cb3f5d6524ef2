import ./back { AreaSize, Diameter, Place, RimWidth, Tilt }
import ./geometry { Point }
import ./guide { GuideLength, Radius }
import ./holds { HeldSize }
import ./proof { Clearance, CutWidth, LetterHeight }

// Whether a job can store this value. A bearing is taken round the circle first.
fn can_store(measure: Measure, value: Int) -> Bool {
  match measure {
    :tallest | :least_height => LetterHeight.of(value) is not none
    :diameter => Diameter.of(value) is not none
    :rim => RimWidth.of(value) is not none
    :clearance => Clearance.of(value) is not none
    :cut_width => CutWidth.of(value) is not none
    :right => Place.of(Point { x: value, y: 0 }) is not none
    :above => Place.of(Point { x: 0, y: value }) is not none
    :width | :bar_length => AreaSize.of(value) is not none
    :tilt => Tilt.of(value) is not none
    :guide_length => GuideLength.of(value) is not none
    :radius => Radius.of(value) is not none
    :bearing => true
    :held_size => HeldSize.of(value) is not none
  }
}

test "each measurement's range is just what a job can store" {
  for measure in Measure.all.filter(it => it != :bearing) {
    expect can_store(measure, measure.least) and can_store(measure, measure.most)
    for beyond in 1..=50 {
      expect not can_store(measure, measure.least - beyond)
      expect not can_store(measure, measure.most + beyond)
    }
  }
}

test "a number is read up to each end of its range, and isn't rounded into it" {
  for measure in Measure.all {
    (least, most) = (measure.number_for(measure.least), measure.number_for(measure.most))
    expect measure.read(least) == measure.least and measure.read(most) == measure.most
    expect measure.read(least - 0.001) is none and measure.read(most + 0.001) is none
  }
}
