// What the picture shows at one moment.
import ../rules/aim
import ../rules/quarry { Quarry, camp_column }
import ../rules/rubble { Pile }
import ../rules/spot { Spot }
import ../rules/wall { Seam, Wall }
import ./geometry { Point, center_of, foot_of }

// `stride` parts the mason's legs and `swing` raises her pick. Both go from -1 to 1.
pub data Pose { feet: Point, faces_left: Bool = false, stride: F64 = 0.35, swing: F64 = 0.0 }

// One unit of rubble. It takes its shape and color from `home`, the spot where it rests.
pub data Stone { home: Spot, center: Point, turn: F64 = 0.0, size: F64 = 1.0 }

// A cloud of dust, whose age goes from 0 to 1.
pub data Puff { center: Point, age: F64 }

// A seam that she can't cut.
pub data Shade { seam: Seam, is_buried: Bool }

pub data Frame {
  wall: Wall,
  shades: List<Shade>,
  piles: List<Pile>,
  stones: List<Stone>,
  mason: Pose,
  dust: List<Puff> = [],
  // This goes from 0 by day to 1 once it's dark.
  night: F64 = 0.0,
}

pub fn Frame.camp(self) -> Point {
  foot_of(Spot { x: camp_column, y: @piles[camp_column].top() })
}

// She faces the side where most of her work is.
pub fn at_work(stance: Spot, work: [Spot]) -> Pose {
  Pose { feet: foot_of(stance), faces_left: work.sum(spot => spot.x - stance.x) < 0 }
}

// The picture between moves. Once a site is won, she has walked down to the camp.
pub fn still(quarry: Quarry) -> Frame {
  (wall, rubble) = (quarry.terrain.wall, quarry.terrain.rubble)
  homes = rubble.heaps().flat_map(column => rubble.heap_spots(column))
  place = if quarry.is_won() { quarry.camp() } else { quarry.mason }
  Frame {
    mason: Pose { feet: foot_of(place), faces_left: place.x > wall.width() / 2 },
    wall,
    shades: shades_in(quarry),
    night: if quarry.is_won() { 1.0 } else { 0.0 },
    piles: rubble.piles,
    stones: homes.map(home => Stone { home, center: center_of(home) }),
  }
}

fn shades_in(quarry: Quarry) -> List<Shade> {
  open = aim.open_jobs(quarry)
  closed = quarry.terrain.wall.seams().filter(seam => not open.has(:cut(seam)))
  closed.map(seam => Shade { seam, is_buried: quarry.is_buried(:cut(seam)) })
}
