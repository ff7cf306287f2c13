import ./geometry { Heading, Point }
import ./scene { Start }
import ./walker { Aim, Pace, Walker }

pub fn walker_at(x: Int, y: Int, heading: Heading, pace: Pace = :walk) -> Walker {
  Walker { position: Point { x, y }, aim: Aim { heading, pace } }
}

pub fn bystander_at(x: Int, y: Int) -> Walker {
  Walker { ..walker_at(x, y, 0), status: :stopped(:edge) }
}

pub fn start(x: Int, y: Int, heading: Heading, pace: Pace = :walk) -> Start {
  Start { position: Point { x, y }, aim: Aim { heading, pace } }
}
