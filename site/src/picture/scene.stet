// Puts the whole picture together.
import ../rules/plan { Plan }
import ../rules/quarry { Quarry }
import ../rules/sites { Site }
import ../rules/spot { Spot }
import ./drawing { Pen, begin_picture }
import ./figures
import ./frame { Frame }
import ./heaps
import ./layers { Layers }
import ./marks
import ./night

// What the player is weighing up.
pub data Planning { now: Quarry, planned: Plan, hinted: Spot?, cursor: Spot? }

pub fn paint(pen: Pen, edit cache: Layers, site: Site, shown: Frame, planning: Planning?) {
  begin_picture(pen, shown.wall.width())
  cache.paint_cliff(pen, site, shown.wall)
  marks.shade_closed_seams(pen, shown)
  heaps.paint(pen, shown.piles, shown.stones)
  heaps.paint_dust(pen, shown.dust)
  if shown.night > 0.0 { night.paint(pen, site, shown) }
  figures.paint_camel(pen, shown.camp())
  if planning is some(it) { marks.paint_plan(pen, it.now, it.planned) }
  figures.paint_mason(pen, shown.mason)
  if planning?.hinted is some(spot) { marks.paint_ring(pen, spot) }
  if planning?.cursor is some(spot) { marks.paint_cursor(pen, spot) }
}
