// Puts the whole picture together.
import ../rules/sites { Site }
import ./drawing { Pen, begin_picture }
import ./figures
import ./frame { Frame }
import ./heaps
import ./layers { Layers }

pub fn paint(pen: Pen, edit cache: Layers, site: Site, shown: Frame) {
  begin_picture(pen, shown.wall.width())
  cache.paint_cliff(pen, site, shown.wall)
  heaps.paint(pen, shown.piles, shown.stones)
  figures.paint_camel(pen, shown.camp())
  figures.paint_mason(pen, shown.mason)
}
