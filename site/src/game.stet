// The game that's being played: its site, its moves, and the stars that they win.
import storage
import ./film
import ./hints
import ./links
import ./picture/motion { Motion }
import ./preview
import ./rules/aim
import ./rules/history { History, move_at }
import ./rules/places { Place }
import ./rules/plan { Plan }
import ./rules/plots { Grade }
import ./rules/progress { Progress }
import ./rules/quarry { Order, Quarry }
import ./rules/spot { Spot }
import ./saves

live saved = storage.slot("progress", Progress())
pub live fewest_moves = @saved.value.fewest_moves

pub var place: Place = links.opening_place else places.named(@saved.value.last_site) else :canyon(0)
pub live site = @place.site()
var history = saves.open(@site)
pub live current = @history.now()

// This tab's games on the other sites that it has opened. They last until the page is closed or
// left, even if the browser can't save them.
var set_aside = Map<Place, History>()

// The desert site that this tab last showed.
pub var last_plot = @place.plot()

// What a click, a second tap or Enter would do now.
pub live planned = if preview.target is some(spot) and not film.is_playing {
  plan.for_click(@current, spot)
} else {
  Plan.plain(:nothing)
}

pub live is_ready = not @planned.orders().is_empty()

pub live can_undo = @history.can_undo()
pub live can_redo = @history.can_redo()

pub fn visit(to: Place) {
  @set_aside[@place] = @history
  open(to)
}

// Drops this tab's own games, so that every site is as it was last kept.
pub fn reopen() {
  @set_aside.clear()
  open(@place)
}

fn open(to: Place) {
  there = to.site()
  @history = @set_aside.swap_remove(to) else saves.open(there)
  @place = to
  if to is :desert(plot) { @last_plot = plot }
  preview.note(:site_opened)
  settle()
  @saved.change(it => it.last_site = there.name)
}

pub fn choose(grade: Grade) { visit(:desert(grade.first_unwon(@fewest_moves))) }

// Has the mason do the job that's pointed at, if she can. The player can't see that job while the
// last move is still playing out, so then this only skips to its end.
pub fn work() {
  if film.is_playing { return film.skip() }
  spot = preview.target else return
  made: List<Motion> = match @planned {
    :plain(:ready(order)) => [make_move(spot, order)]
    :dig_out(clearing, cut) => [make_move(clearing.pointed, clearing.order), make_move(spot, cut)]
    :plain(_) | :blocked(_, _) => return
  }

  keep_change()
  if @current.is_won() { record_win(@site.name, @current) }
  film.play(made)
}

// Adds a move to the game, and returns its film.
fn make_move(pointed: Spot, order: Order) -> Motion {
  (next, report) = aim.outcome(@current, order)
  made = Motion(@current, order, report, next)
  if not @history.add(move_at(pointed, order.job)) { panic("a move that was offered was refused") }
  made
}

fn record_win(name: Str, quarry: Quarry) {
  proved require quarry.is_won()

  moves = quarry.moves
  @saved.change(it => it.record_win(name, moves))
}

pub fn ask_for_hint() {
  if @current.is_won() or hints.find.running { return }
  film.skip()
  preview.note(:hint_asked)
  hints.find(@current, @history.earlier())
}

pub fn take_back() {
  if @history.undo() { keep_change() }
}

pub fn redo() {
  if @history.redo() { keep_change() }
}

// Starting over is a step like any other, so a slip of the hand can be undone.
pub fn start_over() {
  if @history.add(:start_over) { keep_change() }
}

fn keep_change() {
  if not saves.keep(@site, @history) { saves.tell_unsaved() }
  settle()
}

// Drops whatever was about the position before this one.
fn settle() {
  preview.note(:position_changed)
  hints.drop()
  film.skip()
}
