// The islands that the class can choose from. Their seeds were picked so that nobody has to be left
// behind, which atlas.tests shows for each.

pub table Chart | title: Str     | seed: Int {
  holmsea       | "Holmsea"      | 24
  long_ebb      | "Long Ebb"     | 20
  marram        | "Marram"       | 31
  curlew        | "Curlew Flats" | 29
}
