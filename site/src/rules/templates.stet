// Common watch backs to start from, each with guides that suit it.
import ./back { Area, AreaSize, Back, Shape }
import ./geometry { Point }
import ./guide { Arc, Bearing, Guide, GuideLength, Radius }
import ./job { Job }
import ./vector { Vector }

pub table Template | label: Str     | summary: Str {
  display          | "Display back" | "38 mm, a window and six screws"
  solid            | "Solid back"   | "34 mm, four screws"
  small            | "Small back"   | "24 mm, a serial number"
  bare             | "Bare back"    | "32 mm, nothing marked"
}

// A job with no dedication yet.
pub fn Template.job(self) -> Job {
  match self {
    :display => Job {
      back: Back {
        diameter: 38_000,
        metal: :rose_gold,
        areas: [window(16_400), serial(:curved, -15_300)] + screws(6, 15_300),
      },
      guides: [arc(1, 15_300, 0, 45_000), arc(2, 11_100, 0, 30_000), arc(3, 11_100, 180, 30_000)],
    }
    :solid => Job {
      back: Back { diameter: 34_000, areas: [serial(:straight, -7000)] + screws(4, 13_600) },
      guides: [
        arc(1, 13_000, 0, 21_000), straight(2, 3200), straight(3, -1400),
        arc(4, 13_000, 180, 21_000),
      ],
    }
    :small => Job {
      back: Back { diameter: 24_000, metal: :yellow_gold, areas: [serial(:curved, -9400)] },
      guides: [arc(1, 8400, 0, 21_000), straight(2, 0), straight(3, -4000)],
    }
    :bare => Job { back: Back { diameter: 32_000 }, guides: [straight(1, 0)] }
  }
}

// What a first visit shows.
pub fn sample() -> Job {
  Job {
    ..Template.display.job(),
    dedication: "To Eleanor, with all my love\nevery hour is yours\n14 June 2027 ♥",
  }
}

fn window(width: AreaSize) -> Area {
  Area { id: 1, kind: :window, centre: Point { x: 0, y: 0 }, width }
}

fn serial(shape: Shape, y: Int) -> Area {
  centre = Point { x: 0, y }
  Area { id: 2, kind: :serial, centre, width: 1800, shape, length: 10_000, ends: :square }
}

fn screws(count: Size, radius: Int) -> List<Area> {
  List.filled_by(count, i => {
    centre = Vector.toward((F64(i) + 0.5) * 360.0 / F64(count), F64(radius)).rounded()
    Area { id: 3 + i, kind: :screw, centre, width: 2000 }
  })
}

fn arc(id: Int, radius: Radius, bearing: Bearing, length: GuideLength) -> Guide {
  Guide { id, course: :arc(Arc { radius, bearing }), length }
}

fn straight(id: Int, y: Int) -> Guide {
  Guide { id, course: :straight(Point { x: 0, y }), length: 24_000 }
}
