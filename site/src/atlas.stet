// The islands that the class can choose from. Their seeds were picked so that nobody has to be left
// behind, which atlas.tests shows for each.
import ./name_tags { Side }
import ./network { PlaceId }

// On Holmsea, this neighborhood's name would hide a junction if it were below its homes.
const mussel_row = 8

// `name_sides` has the neighborhoods whose names don't go below them.
pub table Chart | title: Str     | seed: Int | name_sides: List<(PlaceId, Side)> {
  holmsea       | "Holmsea"      | 24        | [(mussel_row, :east)]
  long_ebb      | "Long Ebb"     | 20        | []
  marram        | "Marram"       | 31        | []
  curlew        | "Curlew Flats" | 29        | []
}

pub fn Chart.side_of_name(self, place: PlaceId) -> Side {
  @name_sides.first_where(pair => pair.0 == place)?.1 else :below
}
