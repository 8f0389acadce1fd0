import ./camera { Camera }
import ./track { Track }

const lens = Camera { focal_x: 100.0, focal_y: 100.0, center_x: 40.0, center_y: 10.0 }

fn taps_with(first: Depths, second: Depths) -> Taps {
  Taps { frame: Frame.new(lens, Track { from: (10, 10), to: (60, 20) }), first, second, reach: 150 }
}

fn exactly(depth: u16) -> Depths { Depths { nearest: depth, furthest: depth } }

type Column = Int where 0 <= it < 100
type Depth = u16 where 500 <= it <= 5000

test "the bounds on a mark hold for every two depths of the taps, and are close" (
  column: Column,
  depth: Depth,
) {
  taps =
    taps_with(Depths { nearest: 2000, furthest: 2040 }, Depths { nearest: 2500, furthest: 2570 })
  (ray, at) = (taps.frame.ray((column, 15)), exactly(depth))
  var marks = List<F64>()
  for first in u16(2000)..=2040 {
    for second in u16(2500)..=2570 {
      marks.push(Tape.new(taps.frame, exactly(first), exactly(second), 150).mark(ray, at).low)
    }
  }

  marks.sort_by(mark => mark)
  expect 0.0 <= marks[0] - taps.lower_bound(tape => tape.mark(ray, at).low) <= 5.0
  expect 0.0 <= taps.upper_bound(tape => tape.mark(ray, at).high) - marks[marks.size - 1] <= 5.0
}

test "the cutting ends when every depth is possible, and no answer is worse than another" {
  any_depth = Depths { nearest: 1, furthest: 65_535 }
  expect taps_with(any_depth, any_depth).upper_bound(_ => 7.0) == 7.0
}
