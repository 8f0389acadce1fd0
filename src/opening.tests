import ./camera { Camera, Reading }
import ./track { Track }

// The most of a doorway in a wall at 3,200 mm, with a post in its middle. Every leeway is 31 mm.
fn most_with_post_at(post: u16) -> F64 {
  camera = Camera { focal_x: 150.0, focal_y: 150.0, center_x: 23.5, center_y: 0.0 }
  track = Track { from: (4, 0), to: (43, 0) }
  frame = Frame.new(camera, track)
  spots = track.between().map(((x, y)) => {
    depth: u16 = if 22 <= x < 26 { post } else if 8 <= x < 40 { 4700 } else { 3200 }
    frame.spot(Reading { pixel: (x, y), depth, leeway: 31 })
  })

  measure(frame, spots, 150).most else panic("an opening has a most")
}

test "a post narrows the most unless the leeways can really move it out of reach" {
  expect most_with_post_at(3288) < 350.0 and most_with_post_at(3289) > 700.0
}
