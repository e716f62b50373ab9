// What the picture shows at one moment.
import ../rules/quarry { Quarry, camp_column }
import ../rules/rubble { Pile }
import ../rules/spot { Spot }
import ../rules/wall { Wall }
import ./geometry { Point, center_of, foot_of }

// `stride` parts the mason's legs and `swing` raises her pick. Both go from -1 to 1.
pub data Pose { feet: Point, faces_left: Bool = false, stride: F64 = 0.35, swing: F64 = 0.0 }

// One unit of rubble. It takes its shape and color from `home`, the spot where it rests.
pub data Stone { home: Spot, center: Point }

pub data Frame { wall: Wall, piles: List<Pile>, stones: List<Stone>, mason: Pose }

pub fn Frame.camp(self) -> Point {
  foot_of(Spot { x: camp_column, y: @piles[camp_column].top() })
}

pub fn still(quarry: Quarry) -> Frame {
  (wall, rubble) = (quarry.terrain.wall, quarry.terrain.rubble)
  homes = rubble.heaps().flat_map(column => rubble.heap_spots(column))
  Frame {
    mason: Pose { feet: foot_of(quarry.mason), faces_left: quarry.mason.x > wall.width() / 2 },
    wall,
    piles: rubble.piles,
    stones: homes.map(home => Stone { home, center: center_of(home) }),
  }
}
