// One person at the crossing. The player's walkers and the crowd follow the same rules.
import ./geometry { Heading, Point }
import ./street { Shop }

pub const ticks_per_second = 10

// A stride is how many millimeters someone covers in a tick.
pub table Pace | label: Str | stride: Int {
  amble        | "Amble"    | 110
  walk         | "Walk"     | 150
  hurry        | "Hurry"    | 200
}

pub data Aim { heading: Heading, pace: Pace }

pub fn Aim.velocity(self) -> Point { geometry.along(@heading, @pace.stride) }

// What brought someone to a halt. The edge is a shop front, or the line where the cars wait.
pub type Obstacle = planter | edge | taken_door(Shop)

pub type Status = walking | stopped(Obstacle) | inside(Shop)

pub data Walker { position: Point, aim: Aim, status: Status = :walking }

pub fn Walker.is_walking(self) -> Bool { @status is :walking }
pub fn Walker.is_inside(self) -> Bool { @status is :inside(_) }

pub fn Walker.velocity(self) -> Point {
  if @is_walking() { @aim.velocity() } else { Point {} }
}
