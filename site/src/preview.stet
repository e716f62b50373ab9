// Who has the preview, which shows a job before it's done. `holder_after` is the whole rule for how
// it changes hands.
import ./hints
import ./rules/spot { Spot }

// A hint points at nothing itself, so it differs from nobody only in that a scroll can't take the
// preview from it.
type Holder = nobody | mouse(Spot) | finger(Spot) | arrows(Spot) | hint

pub type Happening =
  | mouse_moved(Spot)
  | tapped(Spot)
  | arrow_pressed(Spot)
  | hint_asked
  | clicked(Spot)
  | picture_moved(under_mouse: Spot?)
  | position_changed
  | site_opened

// The first row that fits is the one that counts.
table holder_after(happening: Happening, holder: Holder) -> Holder {
  // Whatever the player used last has it.
  :mouse_moved(spot)                | _                                 => :mouse(spot)
  :tapped(spot)                     | _                                 => :finger(spot)
  :arrow_pressed(spot)              | _                                 => :arrows(spot)
  :hint_asked                       | _                                 => :hint

  // The browser rounds a click's place, so a click keeps to the spot that the mouse was showing.
  :clicked(_)                       | :mouse(_)                         => holder
  :clicked(spot)                    | _                                 => :mouse(spot)

  // It follows a still mouse, which takes nothing from a finger, the arrows or a hint.
  :picture_moved(_)                 | :finger(_) or :arrows(_) or :hint => holder
  :picture_moved(some(spot))        | _                                 => :mouse(spot)
  :picture_moved(none)              | _                                 => :nobody

  // The arrows alone keep their place through a move, and nothing does on opening a site.
  :position_changed                 | :arrows(_)                        => holder
  :position_changed or :site_opened | _                                 => :nobody
}

var held_by = Holder.nobody

pub fn note(happening: Happening) { @held_by = holder_after(happening, @held_by) }

pub live pointed: Spot? = match @held_by {
  :mouse(spot) | :finger(spot) | :arrows(spot) => spot
  :nobody | :hint => none
}

// The preview is of the job at this spot.
pub live target = @pointed else hints.ring

// The arrows' spot is drawn, as a square.
pub live cursor: Spot? = if @held_by is :arrows(spot) { spot } else { none }

pub live is_by_finger = @held_by is :finger(_)
