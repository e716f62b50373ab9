// The desert is laid out in plots, each with a grade and a number, and each holds one site.

pub table Grade | title: Str | fewest_seams: Int | most_seams: Int {
  easy          | "Easy"     | 5                 | 7
  medium        | "Medium"   | 8                 | 10
  hard          | "Hard"     | 11                | 14
}

pub const last_number = 999

pub type Number = Int where 1 <= it <= last_number

pub data Plot { grade: Grade, number: Number }

pub fn Grade.plots(self) -> List<Plot> {
  List.filled_by(last_number, i => Plot { grade: self, number: i + 1 })
}

pub fn Plot.name(self) -> Text { "{@grade.title} {@number}" }
