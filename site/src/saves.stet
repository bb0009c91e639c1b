// Keeps each island's works, orders and sea in the browser, where all of its tabs share them.
import json { Json, Node }
import storage
import ./atlas { Chart }
import ./changes
import ./island { Island }
import ./orders { Orders }
import ./tide { Sea }
import ./works { Work, Works }

// Each island's works, by its seed.
live saved_works = storage.slot(
  "works",
  Map<Int, List<Work>>(),
  from_text: read_works,
  on.outside_change: changes.follow_other_tab(),
)

// Each island's orders, by its seed and then by neighborhood. They have a slot to themselves, so
// that a tab from before there were orders can still read the works.
live saved_orders = storage.slot(
  "orders",
  Map<Int, Map<Int, Orders>>(),
  from_text: read_orders,
  on.outside_change: changes.follow_other_tab(),
)

// Each island's sea, by its seed. It has a slot to itself for the same reason.
live saved_seas = storage.slot(
  "seas",
  Map<Int, Sea>(),
  from_text: read_seas,
  on.outside_change: changes.follow_other_tab(),
)

// `island` is the one that `chart` stands for.
pub fn load(chart: Chart, take island: Frozen<Island>) -> Works {
  Works.restored(
    island,
    @saved_works.value.get(chart.seed) else [],
    @saved_orders.value.get(chart.seed) else Map(),
    @saved_seas.value.get(chart.seed) else :usual,
  )
}

pub fn store(chart: Chart, works: Works) {
  // The orders go first, or another tab could see a shelter open beside an old order to go there.
  @saved_orders.change(it => it[chart.seed] = works.orders_given())
  @saved_works.change(it => it[chart.seed] = copy works.all)
  @saved_seas.change(it => it[chart.seed] = works.sea)
}

// ## Reading a save
// Anyone could have written one, so a part that's damaged is left out, and the rest is kept. Each
// reader gives none if its text isn't even JSON.

fn read_works(text: Str) -> Map<Int, List<Work>>? {
  by_island(text, list => items_of(list).filter_map(work => work.decode<Work>() catch _ { none }))
}

// A wait and a shelter are two orders, so either is kept without the other.
fn read_orders(text: Str) -> Map<Int, Map<Int, Orders>>? {
  by_island(text, homes => by_number(homes, orders => Orders {
    wait_until: orders.at("wait_until").as_int(),
    only_to: orders.at("only_to").as_int(),
  }))
}

fn read_seas(text: Str) -> Map<Int, Sea>? {
  by_island(text, sea => sea.decode<Sea>() catch _ { Sea.usual })
}

// A sound save is read as its type, so that `stet check` goes on guarding what's been saved.
fn by_island<T: Json + Owned>(text: Str, read_value: fn(Node) -> T) -> Map<Int, T>? {
  if json.try_decode<Map<Int, T>>(text) is some(sound) { return sound }
  options = json.Options { allow_duplicates: true, keep_deeper_raw: true }
  save = json.parse_with(text, options) catch _ { return none }
  by_number(save.root(), read_value)
}

// A Map is saved as a list of pairs.
fn by_number<T: Owned>(pairs: Node, read_value: fn(Node) -> T) -> Map<Int, T> {
  var found = Map<Int, T>()
  for pair in items_of(pairs) {
    if pair.item(0).as_int() is some(number) { found[number] = read_value(pair.item(1)) }
  }

  found
}

fn items_of(node: Node) -> List<Node> {
  if node.value() is :list(items) { items.list() } else { [] }
}
