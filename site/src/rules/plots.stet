// The desert is laid out in plots, each with a grade and a number, and each holds one site.

pub table Grade | title: Str | fewest_seams: Int | most_seams: Int {
  easy          | "Easy"     | 5                 | 7
  medium        | "Medium"   | 8                 | 10
  hard          | "Hard"     | 11                | 14
}

pub const last_number = 999

pub type Number = Int where 1 <= it <= last_number

pub data Plot { grade: Grade, number: Number }

pub fn Grade.plots(self) -> List<Plot> {
  List.filled_by(last_number, i => Plot { grade: self, number: i + 1 })
}

pub fn Plot.name(self) -> Text { "{@grade.title} {@number}" }

// The plot that a typed number names, if any.
pub fn Grade.plot_numbered(self, typed: Str) -> Plot? {
  claim if result is some(plot) { plot.grade == self }

  number = try typed.trim().parse_digits(10)
  if 1 <= number <= last_number { Plot { grade: self, number } } else { none }
}

pub fn from_name(name: Str) -> Plot? {
  (title, number) = name.cut(' ')
  grade = try Grade.all.first_where(it => it.title == title)
  grade.plot_numbered(try number)
}

// What a link calls it.
pub fn Plot.slug(self) -> Text { "{@grade.name}-{@number}" }

pub fn from_slug(slug: Str) -> Plot? {
  (name, number) = slug.cut('-')
  grade = try Grade.from_name(name)
  grade.plot_numbered(try number)
}

pub fn Plot.next(self) -> Plot {
  claim result.grade == @grade
  claim result.number == if @number == 999 { 1 } else { @number + 1 }

  Plot { grade: @grade, number: @number % last_number + 1 }
}

// `records` has the fewest moves for each site that's won, by its name.
pub fn Grade.first_unwon(self, records: Map<Text, Int>) -> Plot {
  claim result.grade == self
  claim every plot: Plot {
    if plot.grade == self and not records.has(plot.name()) {
      result.number <= plot.number and not records.has(result.name())
    }
  }

  claim if records.has(result.name()) { result.number == 1 }

  for number in 1..=last_number {
    invariant every plot: Plot {
      if plot.grade == self and plot.number < number { records.has(plot.name()) }
    }

    plot = Plot { grade: self, number }
    if not records.has(plot.name()) { return plot }
  }

  Plot { grade: self, number: 1 }
}
