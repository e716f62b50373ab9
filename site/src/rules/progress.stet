// The last site, and the fewest moves that have won each site, which give its stars. Sites go by
// their names, so that their order can change. saves.stet keeps the games, and sound.stet the
// switch.
import json { Json }

// Other files can't write a record, so each one comes from `record_win` or from an earlier save.
pub type Progress { pub last_site: Text = "", pub readonly fewest_moves: Map<Text, Int> = Map() }
pub Progress is Json

pub fn Progress.new() -> Progress {
  claim result.fewest_moves.is_empty()

  Progress {}
}

pub fn Progress.record_win(edit self, site: Str, moves: Int) {
  claim @fewest_moves.get(site) is some(best) and best <= moves

  // A record is the length of a real win: this one, or the one that was already there.
  claim @fewest_moves.get(site) == moves or @fewest_moves.get(site) == old @fewest_moves.get(site)

  // A win counts for its own site alone.
  claim every name: Text {
    name == site or @fewest_moves.get(name) == old @fewest_moves.get(name)
  }

  claim @last_site == old @last_site

  // No record is ever lost or made worse.
  claim every name, was in old @fewest_moves { @fewest_moves.get(name) is some(now) and now <= was }

  @fewest_moves[site] = min(moves, @fewest_moves.get(site) else moves)
}

pub fn stars(moves: Int, par: Int) -> Int {
  claim 1 <= result <= 3
  claim (result == 3) == (moves <= par)
  claim (result == 2) == (moves - par == 1)

  if moves <= par { 3 } else if moves == par + 1 { 2 } else { 1 }
}

expect [5, 6, 7, 20].map(moves => stars(moves, 5)) == [3, 2, 1, 1]
