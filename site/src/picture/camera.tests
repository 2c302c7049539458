import ../rules/surface { Surface }

test "a pixel leads back to the place that's drawn there" (x: i8, y: i8) {
  camera = each(Camera.fitting(900, 434), Camera.fitting(368, 552))
  place = point(F64(x), F64(y))
  expect (camera.place(camera.pixel(camera.spot(place))) - place).length() < 1e-9
}

test "the wood is on the left, or at the top on a phone" {
  expect Surface.under(Camera.fitting(900, 434).place(point(100, 400))) == :wood
  expect Surface.under(Camera.fitting(368, 552).place(point(300, 60))) == :wood
  expect Surface.under(Camera.fitting(368, 552).place(point(60, 500))) == :stone
}
