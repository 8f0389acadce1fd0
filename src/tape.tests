import ./camera { Camera, Reading }
import ./track { Track }

const lens = Camera { focal_x: 100.0, focal_y: 50.0, center_x: 40.0, center_y: 10.0 }

fn exactly(depth: u16) -> Depths { Depths { nearest: depth, furthest: depth } }

fn spot_at(frame: Frame, x: Int, y: Int, depth: u16, leeway: u16 = 0) -> Spot {
  frame.spot(Reading { pixel: (x, y), depth, leeway })
}

const solid = Kinds { solid: true, in_front: false, behind: false }
const in_front = Kinds { solid: false, in_front: true, behind: false }
const behind = Kinds { solid: false, in_front: false, behind: true }

test "a mark is the nearest place on a slanted tape" {
  // The tape goes from (0, 0, 1000) to (800, 0, 1600). The points are (300, 0, 1000),
  // (0, 200, 2000) and (-100, 0, 500).
  frame = Frame.new(lens, Track { from: (40, 10), to: (90, 10) })
  tape = Tape.new(frame, exactly(1000), exactly(1600), 150)
  (pixel, depth, expected) = each(
    ((90, 10), 1600, 1000.0),
    ((70, 10), 1000, 240.0),
    ((40, 15), 2000, 600.0),
    ((20, 10), 500, -380.0),
  )
  mark = tape.mark(frame.ray(pixel), exactly(u16(depth)))
  expect mark.low == mark.high and (mark.low - expected).abs() <= 1e-9
}

test "a reading is carried to the dividing plane, or as far beyond it as it was" {
  // The tape is the one above. The first two readings are on it and in front of it, and the last is
  // 80 beyond it. They're carried to (800, 0, 1600) and (880, 0, 1760).
  frame = Frame.new(lens, Track { from: (40, 10), to: (90, 10) })
  tape = Tape.new(frame, exactly(1000), exactly(1600), 150)
  (depth, expected) = each((1000, 1000.0), (900, 1000.0), (1100, 1160.0))
  setback = tape.setback(spot_at(frame, 40, 10, u16(depth)))
  mark = tape.carried_mark(frame.ray((90, 10)), setback) else panic("the ray gets there")
  expect mark.low == mark.high and (mark.low - expected).abs() <= 1e-9
}

test "a reading isn't carried along a ray that's parallel to the tape, or leaves it" {
  frame = Frame.new(lens, Track { from: (40, 10), to: (50, 10) })
  tape = Tape.new(frame, exactly(1000), exactly(2000), 150)
  setback = tape.setback(spot_at(frame, 50, 10, 2000))
  expect [59, 60, 61].map(x => tape.carried_mark(frame.ray((x, 10)), setback) is none)
    == [false, true, true]
}

test "a reading that's just the reach from the tape is solid" {
  frame = Frame.new(lens, Track { from: (3, 10), to: (90, 10) })
  tape = Tape.new(frame, exactly(3200), exactly(3200), 150)
  for x in 0..120 {
    expect [3049, 3050, 3350, 3351].map(depth => tape.kinds(spot_at(frame, x, 10, u16(depth))))
      == [in_front, solid, solid, behind]
  }
}

test "being off the plane of the taps adds to a reading's distance" {
  // One row down is 22 mm at 1100.
  frame = Frame.new(lens, Track { from: (3, 10), to: (90, 10) })
  spot = spot_at(frame, 50, 11, 1100)
  expect Tape.new(frame, exactly(1000), exactly(1000), 102).kinds(spot) == behind
  expect Tape.new(frame, exactly(1000), exactly(1000), 103).kinds(spot) == solid
}

test "a leeway leaves a reading's kind in doubt only near the reach" {
  frame = Frame.new(lens, Track { from: (3, 10), to: (90, 10) })
  tape = Tape.new(frame, exactly(3200), exactly(3200), 150)
  expect tape.kinds(spot_at(frame, 50, 10, 3250, 100)) == solid
  expect tape.kinds(spot_at(frame, 50, 10, 3251, 100)) == Kinds { ..solid, behind: true }
  expect tape.kinds(spot_at(frame, 50, 10, 3149, 100)) == Kinds { ..solid, in_front: true }
  expect tape.kinds(spot_at(frame, 50, 10, 3451, 100)) == behind
}
