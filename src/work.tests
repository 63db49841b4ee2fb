fn work(screen: Area, boxes: [Area]) -> Int {
  var workload = Boxes {}
  workload.load([screen])  // Nothing of an earlier scene may be left behind.
  workload.load(boxes)
  workload.pixels_for(screen)
}

test "a console's work is its screen and the parts of the boxes that are on it" {
  screen = Area { x: 10, y: 0, width: 10, height: 10 }
  expect work(screen, []) == 100
  expect work(screen, [Area { ..screen, x: 3 }, screen, Area { ..screen, x: 20 }]) == 230
}

test "the vector loop matches a plain sum" (screen: Area, boxes: List<Area>) {
  expect work(screen, boxes)
    == screen.width * screen.height + boxes.sum(box => screen.shared_pixels(box))
}

test "many of the largest boxes don't overflow" {
  screen = Area { x: max_extent, y: max_extent, width: max_extent, height: max_extent }
  expect work(screen, List.filled(99, screen)) == 100 * max_extent * max_extent
}
