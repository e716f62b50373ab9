// Puts the whole picture together.
import browser
import ../rules/quarry { Quarry }
import ../rules/sites { Site }
import ./cliff
import ./figures { Pose }
import ./geometry { foot_of }
import ./drawing { Pen, begin_picture }

pub fn paint(pen: Pen, site: Site, quarry: Quarry) {
  wall = quarry.terrain.wall
  begin_picture(pen, wall.width())
  paint_backdrop(pen, site)
  cliff.paint_waste(pen, wall)
  figures.paint_camel(pen, foot_of(quarry.camp()))
  figures.paint_mason(pen, Pose { feet: foot_of(quarry.mason) })
}

fn paint_backdrop(pen: Pen, site: Site) {
  terrain = site.quarry().terrain
  cliff.paint_sky(pen, terrain.wall)
  cliff.paint_back_wall(pen, terrain.wall)
  cliff.paint_rock(pen, terrain.wall)
  cliff.paint_floor(pen, terrain.wall, terrain.rubble.piles)
}
