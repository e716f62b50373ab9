// Decides whether a map is fit for the desert, by going through every game that it allows.
import /site/src/rules/aim
import /site/src/rules/maps
import /site/src/rules/plots { Grade }
import /site/src/rules/quarry { Job, Order, Quarry }
import /site/src/rules/rubble { Pile }
import /site/src/rules/wall { Seam, Wall }

pub type Flaw =
  | cannot_be_won
  | needs_no_heap
  | never_strands
  | too_lucky
  | ragged
  | too_many_clearings
  | too_long_a_search
  | par_depends_on_pointing

// Hints have to be quick, so a site has fewer moves to try than The Monastery's 11,057.
const most_moves_to_try = 8000

// None of the eight needs more.
const most_clearings = 3

pub table most_luck(grade: Grade) -> F64 {
  :easy   => 0.1
  :medium => 0.03
  :hard   => 0.01
}

// `luck` is at least the chance of making par by picking at random among the open jobs.
pub data Findings { par: Int, luck: F64 }

// Fails unless the map keeps the rules that every desert site has to.
pub fn findings_if_fit(map: Str, grade: Grade) -> Findings fails Flaw {
  outlook = explore(map, :by_pointing)
  par = outlook.fewest_moves else fail Flaw.cannot_be_won
  if outlook.wins_without_heap { fail Flaw.needs_no_heap }
  if grade == :hard and not outlook.can_strand { fail Flaw.never_strands }
  Findings { par, luck: outlook.luck }
}

// There's no lack of drafts, so the survey asks for more than a fit one.
pub fn par_if_chosen(map: Str, grade: Grade) -> Int fails Flaw {
  wall = maps.read_terrain(map).wall
  sizes = wall.seams().map(seam => wall.blocks(seam).size)
  if sizes.any(size => size < 4 or size * sizes.size > 2 * sizes.sum()) { fail Flaw.ragged }
  Findings { par, luck } = findings_if_fit(map, grade)
  if par - sizes.size > most_clearings { fail Flaw.too_many_clearings }

  // This only has to hold on average, but then it surely does.
  if luck >= most_luck(grade) { fail Flaw.too_lucky }

  // The rules allow a few stances that pointing can't give, and those mustn't make it any easier.
  freer = explore(map, :any_allowed)
  if freer.wins_without_heap { fail Flaw.needs_no_heap }
  if freer.fewest_moves != par { fail Flaw.par_depends_on_pointing }
  par
}

fn explore(map: Str, stances: Stances) -> Outlook fails Flaw {
  var explorer = Explorer { stances, moves_left: most_moves_to_try }
  explorer.outlook(maps.read_quarry(map))
}

// What can come of a position.
data Outlook {
  fewest_moves: Int? = none,
  // The chance of winning in those moves by picking jobs at random, with the best stance for each.
  luck: F64 = 0.0,
  wins_without_heap: Bool = false,
  can_strand: Bool = false,
}

type Stances = by_pointing | any_allowed

// Walking is free, so a position is known by the lowest spot that she can walk to.
data Position { seams: List<Seam>, piles: List<Pile>, lowest_foothold: (Int, Int)? }

type Explorer { stances: Stances, moves_left: Int, known: Map<Position, Outlook> = Map() }

fn Explorer.orders(self, quarry: Quarry) -> List<Order> {
  if @stances == :by_pointing { return aim.choices(quarry).map(choice => choice.order) }
  footholds = quarry.footholds()
  quarry.jobs().filter(job => not quarry.is_buried(job)).flat_map(job => {
    aim.stances(footholds, quarry.spots_for(job)).map(stance => Order { job, stance })
  })
}

fn Explorer.outlook(edit self, quarry: Quarry) -> Outlook fails Flaw {
  if quarry.is_won() {
    return Outlook { fewest_moves: 0, luck: 1.0, wins_without_heap: true }
  }

  position = Position {
    seams: quarry.terrain.wall.seams(),
    piles: quarry.terrain.rubble.piles,
    lowest_foothold: quarry.footholds().map(spot => (spot.y, spot.x)).min(),
  }

  if @known.get(position) is some(outlook) { return outlook }
  var moves = List<(Order, Outlook)>()
  for order in @orders(quarry) {
    if @moves_left == 0 { fail Flaw.too_long_a_search }
    @moves_left -= 1
    moves.push((order, @outlook(aim.outcome(copy quarry, order).0)))
  }

  @known[position] = outlook_from(quarry, moves)
  @known[position]
}

fn outlook_from(quarry: Quarry, moves: [(Order, Outlook)]) -> Outlook {
  shortest = moves.filter_map(((_, next)) => next.fewest_moves).min()
  var luck_by_job = Map<Job, F64>()
  for (order, next) in moves {
    edit luck = luck_by_job.get_or_insert(order.job, 0.0)
    if next.fewest_moves == shortest { luck = max(luck, next.luck) }
  }

  Outlook {
    fewest_moves: shortest.map(it => it + 1),
    luck: if shortest is none { 0.0 } else { luck_by_job.values().sum() / F64(luck_by_job.size) },
    wins_without_heap: moves.any(((order, next)) => {
      is_on_a_heap = quarry.terrain.rubble.covers(order.stance.moved(0, -1))
      next.wins_without_heap and not (order.job is :cut(_) and is_on_a_heap)
    }),
    can_strand: quarry.is_exposed() or moves.any(((_, next)) => next.can_strand),
  }
}
