// The crossing at one instant, and how it moves on by a tick. First everyone looks and sidesteps at
// once, and then everyone takes a stride, in order of number.
import ./courtesy { Side, Threat }
import ./geometry { Point, squared_distance }
import ./street { Shop, Street, is_in_road, is_in_square, mat_radius }
import ./walker { Aim, Status, Walker }

// The walker numbered `who` saw a collision coming, and turned to this side.
pub data Sidestep { who: Size, threat: Threat, side: Side }

pub data Start { position: Point, aim: Aim }

pub type Scene { pub readonly walkers: List<Walker> }
  // No door ever lets in two walkers.
  claim every a in 0..@walkers.size {
    every b in 0..@walkers.size {
      if a != b and @walkers[a].is_inside() { @walkers[a].status != @walkers[b].status }
    }
  }
  // Nobody is turned away from an empty shop.
  claim every walker in @walkers {
    if walker.status is :stopped(:taken_door(shop)) {
      any other in @walkers { other.status == :inside(shop) }
    }
  }
  // Nobody who got home is also in the road, where they'd be listed as stranded.
  claim every walker in @walkers {
    if walker.is_inside() { not is_in_road(walker.position) }
  }

pub fn Scene.new(starts: [Start]) -> Scene {
  claim result.walkers == starts.map(start => Walker { position: start.position, aim: start.aim })

  Scene { walkers: starts.map(start => Walker { position: start.position, aim: start.aim }) }
}

pub fn Scene.occupant(self, shop: Shop) -> Size? {
  claim if result is some(who) {
    who < @walkers.size and @walkers[who].status == :inside(shop)
  }

  claim if result is none {
    every walker in @walkers { walker.status != :inside(shop) }
  }

  @walkers.find_where(walker => walker.status == :inside(shop))
}

// What the walker numbered `who` does about the collisions that they can see from here.
pub fn Scene.sidestep_of(self, who: Size) -> Sidestep? {
  require who < @walkers.size
  claim result?.threat == courtesy.earliest_threat(@walkers, who)
  claim if result is some(sidestep) { sidestep.who == who }

  // The side is chosen by looking at the very person who's being dodged.
  claim if result is some(sidestep) {
    (me, other) = (@walkers[who], @walkers[sidestep.threat.other])
    sidestep.side == courtesy.side_to_step(me, other)
      and courtesy.steps_away(me, other, sidestep.side)
  }

  threat = try courtesy.earliest_threat(@walkers, who)
  Sidestep { who, threat, side: courtesy.side_to_step(@walkers[who], @walkers[threat.other]) }
}

fn Scene.aim_after_looking(self, who: Size) -> Aim {
  require who < @walkers.size

  aim = @walkers[who].aim
  sidestep = @sidestep_of(who) else return aim
  Aim { ..aim, heading: geometry.turned(aim.heading, sidestep.side.degrees) }
}

// Whether `after` is a fair way for the walker numbered `who` to be, one tick after `scene`.
pub spec fn follows(scene: Scene, who: Size, after: Walker) -> Bool {
  before = scene.walkers[who]
  if not before.is_walking() { return after == before }

  // A path bends by 45 degrees, to the side that the replay reports, and never otherwise.
  turn = match scene.sidestep_of(who) {
    some(sidestep) => if sidestep.side == :right { 45 } else { -45 }
    none => 0
  }

  // Whoever is still walking has gone one stride along the new heading. Nobody else has moved.
  stride = if after.is_walking() { after.aim.velocity() } else { Point {} }

  after.aim.heading == (before.aim.heading + turn).floor_mod(360)
    and after.aim.pace == before.aim.pace
    and after.position.x == before.position.x + stride.x
    and after.position.y == before.position.y + stride.y
}

// Whether someone who was walking in `before` meets just what lies one stride ahead of them.
spec fn fares_fairly(before: Scene, after: Scene, who: Size, street: Street) -> Bool {
  walker = after.walkers[who]
  ahead = before.walkers[who].position.plus(walker.aim.velocity())

  if street.door_at(ahead) is some(shop) {
    // A door turns someone away only for one who came earlier, or at once with a lower number.
    is_beaten = any other in 0..before.walkers.size {
      before.walkers[other].status == :inside(shop)
        or (other < who and after.walkers[other].status == :inside(shop))
    }

    return walker.status
      == (if is_beaten { Status.stopped(:taken_door(shop)) } else { Status.inside(shop) })
  }

  // Nobody walks through a planter or out of the square, and whoever stops is given the true
  // reason.
  match walker.status {
    :walking => is_in_square(ahead) and not street.is_planted(ahead)
    :stopped(:planter) => street.is_planted(ahead)
    :stopped(:edge) => not is_in_square(ahead) and not street.is_planted(ahead)
    :stopped(:taken_door(_)) | :inside(_) => false
  }
}

// Nobody gets into a closed shop, and nobody's stride ends in a planter or outside the square.
spec fn keeps_in_bounds(before: Walker, after: Walker, street: Street) -> Bool {
  if after.status is :inside(shop) and after != before and not street.open_shops.has(shop) {
    return false
  }

  after.position == before.position
    or (is_in_square(after.position) and not street.is_planted(after.position))
}

pub fn Scene.next(self, street: Street) -> Scene {
  claim result.walkers.size == @walkers.size
  claim every who in 0..@walkers.size { follows(self, who, result.walkers[who]) }
  claim every who in 0..@walkers.size {
    if @walkers[who].is_walking() { fares_fairly(self, result, who, street) }
  }

  claim every who in 0..@walkers.size {
    keeps_in_bounds(@walkers[who], result.walkers[who], street)
  }

  var next = copy self
  for who in 0..@walkers.size {
    if @walkers[who].is_walking() { next.stride(who, @aim_after_looking(who), street) }
  }

  next
}

fn Scene.stride(edit self, who: Size, aim: Aim, street: Street) {
  require who < @walkers.size
  proved require @walkers[who].is_walking()

  position = @walkers[who].position
  ahead = position.plus(aim.velocity())
  status = @status_on_reaching(ahead, street)
  proof if status is :inside(shop) { mat_is_far_from_road(position, ahead, shop) }
  @walkers[who] = Walker {
    position: if status is :walking { ahead } else { position },
    aim,
    status,
  }
}

fn Scene.status_on_reaching(self, point: Point, street: Street) -> Status {
  if street.door_at(point) is some(shop) {
    return if @occupant(shop) is none { :inside(shop) } else { :stopped(:taken_door(shop)) }
  }

  if street.is_planted(point) { return :stopped(:planter) }
  if is_in_square(point) { :walking } else { :stopped(:edge) }
}

// Someone who's let in stays where they were, a stride short of the mat. That's still pavement.
proof fn mat_is_far_from_road(position: Point, ahead: Point, shop: Shop) {
  require squared_distance(ahead, Point { x: shop.x, y: shop.y }) < mat_radius * mat_radius
  require squared_distance(ahead, position) <= 200 * 200
  claim not is_in_road(position)

  prove -200 <= ahead.x - position.x <= 200, -200 <= ahead.y - position.y <= 200
}
