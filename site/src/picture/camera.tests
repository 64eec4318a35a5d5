// A window of any size, at any zoom, over any place within some 8,000 steps of the nest.
data View { window: (u8, u8), center: (i16, i16), zoom: u8 }

fn far_place(spot: (i16, i16)) -> Vec2 { vec2(F32(spot.0), F32(spot.1)) / 4 }

fn View.camera(self) -> Camera {
  Camera {
    window: vec2(F32(@window.0), F32(@window.1)) * 8 + 320,
    center: far_place(@center),
    zoom: shading.mix(least_zoom, most_zoom, F32(@zoom) / 255),
  }
}

test "a pan to any place puts it in the middle of the window, at the same zoom" (
  start: View,
  spot: (i16, i16),
) {
  var camera = start.camera()
  camera.pan_to(far_place(spot))
  expect camera.pixel_of(far_place(spot)) == camera.window / 2
  expect camera.zoom == start.camera().zoom
}

test "wherever the view is, a drag moves it no farther than the pointer, and no other way" (
  start: View,
  way: (i8, i8),
  ants: List<(i16, i16)>,
) {
  var camera = start.camera()
  (middle, pulled) = (camera.window / 2, vec2(F32(way.0), F32(way.1)))
  camera.drag(middle, middle + pulled, 1, ants.map(far_place))
  moved = camera.pixel_of(start.camera().center) - middle
  expect (moved - moved.max(pulled.min(Vec2.zero())).min(pulled.max(Vec2.zero()))).length() < 0.2
}

// Drags the sand by up to 300 pixels at a time, and gives up after twice as many as it should take.
fn can_drag_to(edit camera: Camera, place: Vec2, ants: [Vec2]) -> Bool {
  middle = camera.window / 2
  for _ in 0..=((camera.pixel_of(place) - middle).length() / 150).ceil().to_int_clamped() {
    way = middle - camera.pixel_of(place)
    camera.drag(middle, middle + way / max(way.length() / 300, 1), 1, ants)
  }

  (camera.pixel_of(place) - middle).length() < 1
}

test "from anywhere, drags reach each ant, and bring the nest back" (
  start: View,
  spots: [(i16, i16); 3],
) {
  var camera = start.camera()
  ants = spots[..each(0, 3)].map(far_place)
  for place in ants + [Vec2.zero()] { expect can_drag_to(edit camera, place, ants) }
}
