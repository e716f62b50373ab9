import ./aim { aim }
import ./quarry { Quarry }
import ./solver { Search, Verdict }
import ./spot { Spot }

pub fn solve(quarry: Quarry) -> Verdict {
  var search = Search(quarry)
  loop {
    if search.advance() is some(verdict) { return verdict }
  }
}

pub fn played(start: Quarry, spots: [Spot]) -> Quarry {
  var quarry = start
  for spot in spots {
    :ready(order) = aim(quarry, spot) else panic("she can't work there")
    _ = quarry.carry_out(order)
  }

  quarry
}
