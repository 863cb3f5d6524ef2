import ./helpers { distance_from }
import ./vector { Polygon }

fn is_covered(area: Area, point: Vector) -> Bool {
  area.patches()
    .any(patch => Polygon.of(patch.core).distance_to(point) <= F64(patch.radius) + 0.001)
}

fn at(x: F64, y: F64) -> Vector { Vector { x, y } }

const bar = Area {
  id: 1,
  kind: :serial,
  centre: Point { x: 0, y: -10_000 },
  width: 2000,
  length: 12_000,
}

test "a round area reaches half its width, whatever its length" {
  expect is_covered(bar, at(1000.0, -10_000.0)) and not is_covered(bar, at(1001.0, -10_000.0))
}

test "a straight bar is as long as it says, and turns clockwise" {
  level = Area { ..bar, shape: :straight }
  expect is_covered(level, at(6000.0, -10_000.0)) and not is_covered(level, at(6003.0, -10_000.0))
  tilted = Area { ..level, tilt: 45 }
  expect is_covered(tilted, at(3000.0, -13_000.0)) and not is_covered(tilted, at(3000.0, -7000.0))
}

test "a curved bar follows the rim" {
  // Its spine reaches half a radian each way, which is to x = 4794 and y = -8776.
  curved = Area { ..bar, shape: :curved }
  expect is_covered(curved, at(4794.0, -7780.0)) and is_covered(curved, at(-4794.0, -7780.0))
  expect not is_covered(curved, at(4794.0, -7750.0))
}

test "the whole edge of any round area or round-ended bar is covered" (
  drawn: Area,
  along: u8,
  around: u8,
) {
  area = Area { ..drawn, ends: :round }
  centre = Vector.of(area.centre)
  offset = F64(max(area.length - area.width, 0)) * (F64(along) / 255.0 - 0.5)
  tilt = F64(area.tilt).to_radians()
  turn = offset / max(centre.length(), 1.0)
  on_spine = match area.shape {
    :round => centre
    :straight => at(centre.x + offset * tilt.cos(), centre.y - offset * tilt.sin())
    :curved => centre.times(turn.cos()).plus(centre.turned_right().times(turn.sin()))
  }

  expect is_covered(area, on_spine.plus(Vector.toward(F64(around) * 1.42, F64(area.width) / 2.0)))
}

// A point of a square-ended bar. Each share goes from -0.5 at one edge to 0.5 at the other.
fn point_in(area: Area, share_along: F64, share_across: F64) -> Vector {
  centre = Vector.of(area.centre)
  (along, across) = (share_along * F64(area.length), share_across * F64(area.width))
  if area.shape == :straight {
    way = Vector.toward(F64(90 + area.tilt))
    return centre.plus(way.times(along)).plus(way.turned_right().times(across))
  }

  turn = (along / max(centre.length(), 1.0)).to_degrees()
  Vector.toward(centre.bearing() + turn, max(centre.length() + across, 0.0))
}

test "all of any square-ended bar is covered, corners included" (
  drawn: Area,
  along: u8,
  across: u8,
) {
  area = Area { ..drawn, shape: each(Shape.straight, Shape.curved), ends: :square }
  for share_along in [-0.5, F64(along) / 255.0 - 0.5, 0.5] {
    for share_across in [-0.5, F64(across) / 255.0 - 0.5, 0.5] {
      expect is_covered(area, point_in(area, share_along, share_across))
    }
  }
}

test "the outline of any square-ended bar goes along its edge, through its corners" (drawn: Area) {
  area = Area { ..drawn, shape: each(Shape.straight, Shape.curved), ends: :square }
  outline = area.outline()
  for point in outline { expect distance_from(area, point).abs() < 0.001 }

  // A curved bar that goes all the way round has no corners.
  if area.shape == :curved and F64(area.length) > tau * Vector.of(area.centre).length() { return }
  for (along, across) in [(-0.5, -0.5), (-0.5, 0.5), (0.5, -0.5), (0.5, 0.5)] {
    expect outline.any(point => point.minus(point_in(area, along, across)).length() < 0.001)
  }
}

test "areas are numbered only where there are several of a kind" {
  screw = Area { ..bar, kind: :screw }
  back = Back { diameter: 30_000, areas: [Area { ..screw, id: 4 }, bar, Area { ..screw, id: 9 }] }
  expect back.areas.map(area => back.name_of(area)) == ["Screw 1", "Serial number", "Screw 2"]
}
