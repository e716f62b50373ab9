// Everywhere that the player can go.
import ./desert
import ./plots { Plot }
import ./sites { Site, sites }

// A site in the canyon goes by its position in `sites`.
pub type Place = canyon(Int) | desert(Plot)

pub fn Place.site(self) -> Site {
  match self {
    :canyon(number) => sites[number]
    :desert(plot) => desert.site_at(plot)
  }
}

pub fn Place.plot(self) -> Plot? {
  if self is :desert(plot) { plot } else { none }
}

pub fn named(name: Str) -> Place? {
  if sites.find_where(site => site.name == name) is some(number) { return :canyon(number) }
  :desert(try plots.from_name(name))
}

pub fn linked(slug: Str) -> Place? { :desert(try plots.from_slug(slug)) }

// The canyon leads on to Hard. `records` has the fewest moves for each site that's won.
pub fn Place.next(self, records: Map<Text, Int>) -> Place {
  match self {
    :canyon(number) if number + 1 < sites.size => :canyon(number + 1)
    :canyon(_) => :desert(plots.Grade.hard.first_unwon(records))
    :desert(plot) => :desert(plot.next())
  }
}
