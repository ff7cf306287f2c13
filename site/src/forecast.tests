import ./helpers { start }
import ./street { Street }

test "a forecast ends two seconds after the first sidestep" {
  run = Run(Street {}, [start(0, 2500, 0), start(0, -2500, 180)], 100)
  forecast = of(run, 0)

  // That's three strides north, and then twenty of 106 mm each way to the north-east.
  expect route.polyline(forecast.path) == "0,2500 0,2050 2120,-70"
  expect forecast.meeting?.tick == some(3) and forecast.status == :walking
}

test "a forecast stops short when the light does" {
  run = Run(Street {}, [start(0, 2500, 0), start(0, -2500, 180)], 5)
  expect route.polyline(of(run, 0).path) == "0,2500 0,2050 212,1838"
}

test "a walker who meets nobody is forecast all the way" {
  run = Run(Street {}, [start(0, 0, 90)], 100)
  forecast = of(run, 0)
  expect route.polyline(forecast.path) == "0,0 9600,0"
  expect forecast.meeting is none and forecast.status == :stopped(:edge)
}
