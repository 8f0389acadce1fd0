// Draws floor plans whose real sizes are known, and checks that a range holds the size however the
// wall is turned and whatever keeps an edge from being seen. Nothing here knows how edges are
// found.

import depthplanes { Camera, Range, Scan, Tolerance, pack }
import random
import /src/pixel { Pixel }
import /src/scenes { drawn }
import ./rooms { most_of }

const width = 640
const focal = 500.0
const center = 319.5
const camera = Camera { focal_x: F32(focal), focal_y: 500.0, center_x: F32(center), center_y: 0.0 }

// The sensor rounds each depth to a millimeter, and no range allows for what that does to a length.
const sensor_error = 2.0

// A place on the floor, along the face that's measured and back from it.
data Place { along: F64, back: F64 }

// An upright surface.
data Panel { from: Place, to: Place }

fn facing(from: F64, to: F64, back: F64) -> Panel {
  Panel { from: Place { along: from, back }, to: Place { along: to, back } }
}

// The front and the two sides of something square.
fn block(from: F64, to: F64, front: F64, back: F64) -> List<Panel> {
  (near, far) = (facing(from, to, front), facing(from, to, back))
  [near, Panel { from: near.from, to: far.from }, Panel { from: near.to, to: far.to }]
}

data Plan {
  eye: Place,
  turn: F64,  // How far the camera is from facing the wall, in radians.
  panels: List<Panel>,
  black: List<Panel> = [],  // These give no readings.
}

// The camera looks at (0, 0), from up to 60 degrees to either side.
fn any_empty_plan(edit rng: random.Rng) -> Plan {
  (distance, turn) = (any_in(edit rng, 2500.0, 4000.0), any_in(edit rng, -60.0, 60.0).to_radians())
  eye = Place { along: -distance * turn.sin(), back: -distance * turn.cos() }
  Plan { eye, turn, panels: [facing(-30_000.0, 30_000.0, 1500.0)] }
}

fn any_in(edit rng: random.Rng, low: F64, high: F64) -> F64 { low + (high - low) * rng.float() }

// The depth at which a column sees a panel.
fn Plan.depth_of(self, panel: Panel, column: Int) -> F64? {
  (across, sine, cosine) = ((F64(column) - center) / focal, @turn.sin(), @turn.cos())
  ray = Place { along: sine + across * cosine, back: cosine - across * sine }
  (way, start) = (panel.to.minus(panel.from), panel.from.minus(@eye))
  (depth, share) = (start.cross(way) / ray.cross(way), start.cross(ray) / ray.cross(way))
  if depth > 0.0 and 0.0 <= share <= 1.0 { depth } else { none }
}

fn Place.minus(self, other: Place) -> Place {
  Place { along: @along - other.along, back: @back - other.back }
}

fn Place.cross(self, other: Place) -> F64 { @along * other.back - @back * other.along }

fn Plan.reading(self, column: Int) -> Int {
  if @black.any(panel => @depth_of(panel, column) is not none) { return 0 }
  depth = @panels.filter_map(panel => @depth_of(panel, column)).min() else return 0
  depth.round().to_int_clamped()
}

// The pixel that's nearest to a place on the face, if it shows the face.
fn Plan.tap(self, along: F64) -> Pixel? {
  angle = (along - @eye.along).atan2(-@eye.back) - @turn
  column = (center + focal * angle.tan()).round().to_int_clamped()
  depth = try @depth_of(facing(-9000.0, 9000.0, 0.0), column)
  if (F64(@reading(column)) - depth).abs() <= 0.5 { (column, 0) } else { none }
}

fn Plan.scans(self) -> List<Scan> {
  picture = drawn(width, 1, (x, _) => @reading(x))
  [Tolerance.exact(), Tolerance.standard()].map(
    allowed => Scan.open(pack(picture, allowed, camera))
  )
}

// A panel that's halfway to the camera, and hides this stretch of the face.
fn Plan.screen(self, from: F64, to: F64) -> Panel {
  facing((from + @eye.along) / 2.0, (to + @eye.along) / 2.0, @eye.back / 2.0)
}

type Hindrance = nothing | person | no_readings | shallow_box

// `inward` is 1 or -1, for the way from the edge onto the face.
fn Plan.hinder(edit self, edit rng: random.Rng, edge: F64, inward: F64) {
  screen = @screen(edge - any_in(edit rng, 0.0, 200.0), edge + any_in(edit rng, 0.0, 200.0))
  match Hindrance.all[rng.below(Hindrance.all.size)] {
    :nothing => {}
    :person => @panels.push(screen)
    :no_readings => @black.push(screen)
    :shallow_box => {
      start = edge + inward * any_in(edit rng, 0.0, 80.0)
      @panels += block(start, start + inward * 120.0, any_in(edit rng, -140.0, -20.0), 0.0)
    }
  }
}

fn expect_holds(range: Range, real_size: F64) {
  expect range.least - sensor_error <= real_size <= most_of(range) + sensor_error
}

test "an opening's range holds its real width" (seed: u32) {
  var rng = random.new(seed), plan = any_empty_plan(edit rng)
  (half, thickness) = (any_in(edit rng, 200.0, 500.0), any_in(edit rng, 0.0, 300.0))
  for side in [-1.0, 1.0] {
    plan.panels += block(side * half, side * 9000.0, 0.0, thickness)
    plan.hinder(edit rng, side * half, side)
  }

  from = plan.tap(-half - any_in(edit rng, 220.0, 450.0)) else return
  to = plan.tap(half + any_in(edit rng, 220.0, 450.0)) else return
  for scan in plan.scans() { expect_holds(scan.measure_opening(from, to), 2.0 * half) }
}

// The thing reaches `half` each way along the face.
fn expect_holds_the_thing(edit rng: random.Rng, plan: Plan, half: F64) {
  from = plan.tap(-half + any_in(edit rng, 220.0, 350.0)) else return
  to = plan.tap(half - any_in(edit rng, 220.0, 350.0)) else return
  for scan in plan.scans() { expect_holds(scan.measure_thing(from, to), 2.0 * half) }
}

test "a thing's range holds its real length" (seed: u32) {
  var rng = random.new(seed), plan = any_empty_plan(edit rng)
  half = any_in(edit rng, 650.0, 950.0)
  plan.panels += block(-half, half, 0.0, any_in(edit rng, 0.0, 800.0))
  for side in [-1.0, 1.0] { plan.hinder(edit rng, side * half, -side) }
  expect_holds_the_thing(edit rng, plan, half)
}

test "a thing's range holds its real length, however the gap to its neighbor is hidden" (
  seed: u32,
) {
  var rng = random.new(seed), plan = any_empty_plan(edit rng)
  (half, gap) = (any_in(edit rng, 650.0, 950.0), any_in(edit rng, 50.0, 300.0))
  side = if rng.chance(0.5) { -1.0 } else { 1.0 }
  (end, neighbor) = (side * half, side * (half + gap))
  plan.panels += [facing(-half, half, 0.0), facing(neighbor, neighbor + side * 400.0, 0.0)]
  screen = plan.screen(end - side * any_in(edit rng, 0.0, 100.0), neighbor)
  if rng.chance(0.5) { plan.panels.push(screen) }
  if rng.chance(0.5) { plan.black.push(screen) }
  expect_holds_the_thing(edit rng, plan, half)
}
