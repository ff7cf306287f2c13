import ./helpers { start }
import ./street { Street }

test "a walker is drawn partway through a stride, and at the very end" {
  run = Run(Street {}, [start(0, 0, 90)], 10)
  expect of(run, 0, 2.5).at == Point { x: 375, y: 0 }
  expect of(run, 0, 10.0).at == Point { x: 1500, y: 0 }
}

test "someone who's let in crosses the mat to the doorway" {
  run = Run(Street { open_shops: [:bakery] }, [start(-7200, -8700, 0)], 20)
  expect of(run, 0, 1.0).at == Point { x: -7200, y: -8700 }
  expect of(run, 0, 5.0).at == Point { x: -7200, y: -9500 }
  expect of(run, 0, 20.0).at == Point { x: -7200, y: -10_300 }
}
