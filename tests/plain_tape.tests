// Openings and things, worked out slowly from the rules in README.md and NOTES.md, with none of the
// package's code.

import depthplanes { Camera, Picture }

pub type Pixel = (Int, Int)

// No most is written as infinity.
pub data Answer { least: F64, most: F64 }

data Point { x: F64, y: F64, z: F64 }

Point is vector

fn Point.dot(self, other: Point) -> F64 { @x * other.x + @y * other.y + @z * other.z }
fn Point.length(self) -> F64 { @dot(self).sqrt() }

pub data Question { camera: Camera, from: Pixel, to: Pixel, reach: Int }

data Seen { pixel: Pixel, depth: Int }

fn Question.point(self, pixel: Pixel, depth: Int) -> Point {
  x = (F64(pixel.0) - F64(@camera.center_x)) / F64(@camera.focal_x)
  y = (F64(pixel.1) - F64(@camera.center_y)) / F64(@camera.focal_y)
  Point { x, y, z: 1.0 } * F64(depth)
}

// Lists the whole track's readings, in the direction from the first tap to the second.
fn Question.readings(self, picture: Picture) -> List<Seen> {
  is_steep = (@to.1 - @from.1).abs() > (@to.0 - @from.0).abs()
  (a, b) = if is_steep { ((@from.1, @from.0), (@to.1, @to.0)) } else { (@from, @to) }
  var readings = List<Seen>()
  for major in 0..max(picture.width, picture.height) {
    exact = F64(a.1) + F64((b.1 - a.1) * (major - a.0)) / F64(b.0 - a.0)
    minor = (exact - 0.5).ceil().to_int_clamped()
    (x, y) = if is_steep { (minor, major) } else { (major, minor) }
    if not (0 <= x < picture.width and 0 <= y < picture.height) { continue }
    depth = picture.depths[y * picture.width + x]
    if depth != 0 { readings.push(Seen { pixel: (x, y), depth }) }
  }

  if a.0 < b.0 { readings } else { readings.reversed() }
}

data Tape {
  question: Question,
  readings: List<Seen>,
  first: Int,
  last: Int,
  start: Point,
  along: Point,
}

fn Tape.new(question: Question, picture: Picture) -> Tape {
  readings = question.readings(picture)
  first = readings.find_where(seen => seen.pixel == question.from) else panic("no reading")
  last = readings.find_where(seen => seen.pixel == question.to) else panic("no reading")
  start = question.point(question.from, readings[first].depth)
  way = question.point(question.to, readings[last].depth) - start
  Tape { question, readings, first, last, start, along: way / way.length() }
}

// The point on one reading's pixel, at another's depth.
fn Tape.point(self, i: Int, depth_of: Int) -> Point {
  @question.point(@readings[i].pixel, @readings[depth_of].depth)
}

fn Tape.mark(self, i: Int, depth_of: Int) -> F64 { (@point(i, depth_of) - @start).dot(@along) }

fn Tape.away(self, point: Point) -> Point { point - @start - @along * (point - @start).dot(@along) }

fn Tape.is_solid(self, i: Int) -> Bool { @is_in_reach(@away(@point(i, i))) }

fn Tape.is_in_reach(self, way: Point) -> Bool { way.length() <= F64(@question.reach) + 1e-9 }

fn Tape.is_in_front(self, i: Int) -> Bool {
  not @is_solid(i) and @away(@point(i, i)).dot(@away(Point { x: 0.0, y: 0.0, z: 0.0 })) > 0.0
}

// The mark of one reading when it's carried to another's pixel, if the line of sight gets there.
fn Tape.carried(self, reading: Int, to: Int) -> F64? {
  to_camera = @away(Point { x: 0.0, y: 0.0, z: 0.0 })
  onward = to_camera / -to_camera.length()
  goal = max(to_camera.length(), @point(reading, reading).dot(onward))
  sight = @question.point(@readings[to].pixel, 1)
  if sight.dot(onward) < 1e-12 { return none }  // Floats may miss that it's just parallel.
  (sight * (goal / sight.dot(onward)) - @start).dot(@along)
}

pub fn plain_opening(question: Question, picture: Picture) -> Answer {
  tape = Tape.new(question, picture)
  var marks = List<(F64, F64)>(), covers = List<(F64, F64)>(), has_least = true
  for i in tape.first..=tape.last {
    if not tape.is_solid(i) { continue }
    own = tape.mark(i, i)
    var (low, high) = (own, own)
    for step in [-1, 1] {
      var next = i + step
      while tape.first <= next <= tape.last and tape.is_in_front(next) { next += step }
      if not (tape.first <= next <= tape.last) { continue }
      low = min(low, tape.mark(next, i))
      high = max(high, tape.mark(next, i))
      if tape.carried(i, next) is some(mark) {
        (low, high) = (min(low, mark), max(high, mark))
      } else {
        has_least = false
      }
    }

    marks.push((own, own))
    covers.push((low, high))
  }

  length = tape.mark(tape.last, tape.last)
  Answer {
    least: if has_least { longest_free(covers, length) } else { 0.0 },
    most: longest_free(marks, length),
  }
}

// A free stretch starts where something ends, and runs until something else begins.
fn longest_free(taken: [(F64, F64)], length: F64) -> F64 {
  var longest = 0.0
  for (_, start) in taken {
    if start < 0.0 { continue }
    var end = length
    for (low, high) in taken {
      if high > start { end = min(end, low) }
    }

    longest = max(longest, end - start)
  }

  longest
}

fn Tape.is_missing_between(self, i: Int, j: Int) -> Bool {
  (a, b) = (@readings[i].pixel, @readings[j].pixel)
  max((a.0 - b.0).abs(), (a.1 - b.1).abs()) > (i - j).abs()
}

pub fn plain_thing(question: Question, picture: Picture) -> Answer {
  tape = Tape.new(question, picture)
  var marks = List<F64>(), doubtful_marks = List<F64>(), has_most = true
  for (tap, step) in [(tape.first, -1), (tape.last, 1)] {
    marks.push(tape.mark(tap, tap))
    var i = tap + step
    while 0 <= i < tape.readings.size and tape.is_solid(i) {
      if tape.is_missing_between(tap, i) {
        doubtful_marks.push(tape.mark(i, i))
      } else {
        marks.push(tape.mark(i, i))
      }

      i += step
    }

    if not (0 <= i < tape.readings.size) {
      has_most = false
      continue
    }

    doubtful_marks.push(tape.mark(i, i - step))
    way = tape.point(i, i) - tape.point(i - step, i - step)
    if tape.is_in_front(i) and not tape.is_in_reach(way) { has_most = false }
    if not tape.is_in_front(i) {
      doubtful_marks.push(tape.carried(i - step, i) else panic("the stop is beyond the plane"))
    }
  }

  Answer {
    least: spread(marks),
    most: if has_most { spread(marks + doubtful_marks) } else { F64.infinity() },
  }
}

fn spread(marks: [F64]) -> F64 {
  sorted = marks.sorted_by(mark => mark)
  sorted[sorted.size - 1] - sorted[0]
}
