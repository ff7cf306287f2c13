import ./helpers { start }
import ./street { Street }

test "a walker is drawn partway through a stride, and at the very end" {
  run = Run(Street {}, [start(0, 0, 90)], 10)
  expect of(run, 0, 2.5).at == Point { x: 375, y: 0 }
  expect of(run, 0, 10.0).at == Point { x: 1500, y: 0 }
}

test "someone who's let in crosses the mat to the doorway" {
  run = Run(Street { open_shops: [:bakery] }, [start(-7200, -8700, 0)], 20)
  expect of(run, 0, 1.0).at == Point { x: -7200, y: -8700 }
  expect of(run, 0, 5.0).at == Point { x: -7200, y: -9500 }
  expect of(run, 0, 20.0).at == Point { x: -7200, y: -10_300 }
}

test "someone who sidesteps is drawn on their new line, facing along it" {
  run = Run(Street {}, [start(0, 2500, 0), start(0, -2500, 180)], 10)
  expect of(run, 1, 2.5).at == Point { x: 0, y: -2125 } and of(run, 1, 2.5).heading == 180
  expect of(run, 1, 3.5).at == Point { x: -53, y: -1997 } and of(run, 1, 3.5).heading == 225
}
