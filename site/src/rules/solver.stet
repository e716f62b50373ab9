// Finds the fewest moves that finish a site.
//
// Every seam has to be cut just once, so the shortest finish is the one with the fewest clearings.
// The search therefore tries all that it can do by cuts alone before it allows another clearing.
import ./aim
import ./quarry { Quarry }
import ./spot { Spot }

// A finish lists the spots to point at, in order. If there's none, `undo` gives the fewest moves to
// go back to a position that has one, and at a dead end no earlier position has one either.
pub type Verdict = finish(List<Spot>) | undo(Int) | dead_end

type Attempt { quarry: Quarry, pointed: List<Spot> }

// A search goes a step at a time, so that a page can go on drawing while it runs.
pub type Search {
  waiting: Deque<Attempt>,
  // The positions that Undo can still go back to, with the nearest last.
  earlier: List<Quarry>,
  undone: Int = 0,
  // For each lie of the land, the places where the mason has been tried.
  tried: Map<Text, List<Spot>> = Map(),
}

pub fn Search.new(take quarry: Quarry, take earlier: List<Quarry>) -> Search {
  var waiting = Deque<Attempt>()
  waiting.push_back(Attempt { quarry, pointed: [] })
  Search { waiting, earlier }
}

// Returns none while there's more to try.
pub fn Search.advance(edit self) -> Verdict? {
  attempt = @waiting.pop_front() else @go_back() else return :dead_end
  if not @is_first_visit(attempt.quarry) { return none }
  if attempt.quarry.is_won() {
    return if @undone == 0 { :finish(attempt.pointed) } else { :undo(@undone) }
  }

  for choice in aim.choices(attempt.quarry) {
    (quarry, _) = aim.outcome(copy attempt.quarry, choice.order)
    next = Attempt { quarry, pointed: attempt.pointed + [choice.pointed] }
    match choice.order.job {
      :cut(_) => @waiting.push_front(next)
      :clear(_) => @waiting.push_back(next)
    }
  }

  none
}

// All that has been tried so far is lost, so none of it has to be tried again.
fn Search.go_back(edit self) -> Attempt? {
  quarry = try @earlier.pop()
  @undone += 1
  Attempt { quarry, pointed: [] }
}

// Walking is free, so one visit counts for every spot that she can walk to.
fn Search.is_first_visit(edit self, quarry: Quarry) -> Bool {
  edit places = @tried.get_or_insert(lie_of_the_land(quarry), [])
  if places.has(quarry.mason) { return false }
  places.append(quarry.footholds())
  true
}

fn lie_of_the_land(quarry: Quarry) -> Text {
  depths = quarry.terrain.rubble.piles.map(pile => "{pile.units}")
  quarry.terrain.wall.seams().utf8_lossy() + depths.join(" ")
}
