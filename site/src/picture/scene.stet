// Puts the whole picture together.
import browser
import ../rules/quarry { Quarry }
import ../rules/sites { Site }
import ./layers { Layers }
import ./figures { Pose }
import ./geometry { foot_of }
import ./drawing { Pen, begin_picture }

pub fn paint(pen: Pen, edit cache: Layers, site: Site, quarry: Quarry) {
  wall = quarry.terrain.wall
  begin_picture(pen, wall.width())
  cache.paint_cliff(pen, site, wall)
  figures.paint_camel(pen, foot_of(quarry.camp()))
  figures.paint_mason(pen, Pose { feet: foot_of(quarry.mason) })
}
