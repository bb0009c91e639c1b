// Reads the saves, each of which has a value for each island. Anyone could have written one, so a
// part that's damaged is left out, and the rest is kept. Each gives none if it isn't even JSON.
import json { Json, Node }
import ./orders { Orders }
import ./tide { Sea }
import ./works { Work }

pub fn read_works(text: Str) -> Map<Int, List<Work>>? {
  by_island(text, list => items_of(list).filter_map(work => work.decode<Work>() catch _ { none }))
}

// A wait and a shelter are two orders, so either is kept without the other.
pub fn read_orders(text: Str) -> Map<Int, Map<Int, Orders>>? {
  by_island(text, homes => by_number(homes, orders => Orders {
    wait_until: orders.at("wait_until").as_int(),
    only_to: orders.at("only_to").as_int(),
  }))
}

pub fn read_seas(text: Str) -> Map<Int, Sea>? {
  by_island(text, sea => sea.decode<Sea>() catch _ { Sea.usual })
}

// A sound save is read as its type, so that `stet check` goes on guarding what's been saved.
fn by_island<T: Json + Owned>(text: Str, read_value: fn(Node) -> T) -> Map<Int, T>? {
  if json.try_decode<Map<Int, T>>(text) is some(sound) { return sound }
  options = json.Options { allow_duplicates: true, keep_deeper_raw: true }
  save = json.parse_with(text, options) catch _ { return none }
  by_number(save.root(), read_value)
}

// A Map is saved as a list of pairs.
fn by_number<T: Owned>(pairs: Node, read_value: fn(Node) -> T) -> Map<Int, T> {
  var found = Map<Int, T>()
  for pair in items_of(pairs) {
    if pair.item(0).as_int() is some(number) { found[number] = read_value(pair.item(1)) }
  }

  found
}

fn items_of(node: Node) -> List<Node> {
  if node.value() is :list(items) { items.list() } else { [] }
}
