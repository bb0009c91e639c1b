// The islands that the class can choose from. Their seeds were picked so that nobody has to be left
// behind, which atlas.tests shows for each.

pub table Chart | title: Str     | seed: Int {
  holmsea       | "Holmsea"      | 24
  long_ebb      | "Long Ebb"     | 20
  marram        | "Marram"       | 31
  curlew        | "Curlew Flats" | 29
}

// Whether a place's name goes to the east of its homes, since below them it would hide a junction.
pub fn Chart.puts_name_east(self, name: Str) -> Bool { self == :holmsea and name == "Mussel Row" }
