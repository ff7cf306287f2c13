// One person at the crossing. The player's walkers and the crowd follow the same rules.
import ./geometry { Heading, Point }
import ./street { Shop }

pub const ticks_per_second = 10

// A stride is how many millimeters someone covers in a tick.
pub table Pace | label: Str | stride: Int {
  amble        | "Amble"    | 110
  walk         | "Walk"     | 150
  hurry        | "Hurry"    | 200
}

pub data Aim { heading: Heading, pace: Pace }

pub fn Aim.velocity(self) -> Point {
  claim is_stride(result, @pace)

  proof every_aim_gives_a_stride()
  geometry.along(@heading, @pace.stride)
}

// A stride is as long as its pace says, less up to 2 mm for rounding.
spec fn is_stride(step: Point, pace: Pace) -> Bool {
  squared_length = step.x * step.x + step.y * step.y
  (pace.stride - 2) * (pace.stride - 2) <= squared_length <= pace.stride * pace.stride
}

// There are few enough aims for the prover to work out each one.
proof fn every_aim_gives_a_stride() {
  claim every pace: Pace {
    every heading in 0..360 { is_stride(geometry.along(heading, pace.stride), pace) }
  }
}

// What brought someone to a halt. The edge is a shop front, or the line where the cars wait.
pub type Obstacle = planter | edge | taken_door(Shop)

pub type Status = walking | stopped(Obstacle) | inside(Shop)

pub data Walker { position: Point, aim: Aim, status: Status = :walking }

pub fn Walker.is_walking(self) -> Bool { @status is :walking }
pub fn Walker.is_inside(self) -> Bool { @status is :inside(_) }

pub fn Walker.velocity(self) -> Point {
  // Others expect someone who has stopped to stay where they are.
  claim result == if @status is :walking { @aim.velocity() } else { Point { x: 0, y: 0 } }

  if @is_walking() { @aim.velocity() } else { Point {} }
}
