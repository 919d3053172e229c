// Bounding boxes, and a tree of them that finds the ones that meet without trying every pair.
import ./plane { Point }

// Both ends belong to the span.
pub data Span { low: F64, high: F64 }

pub fn Span.union(self, other: Span) -> Span {
  Span { low: min(@low, other.low), high: max(@high, other.high) }
}

pub fn Span.meets(self, other: Span) -> Bool { @low <= other.high and other.low <= @high }
pub fn Span.covers(self, other: Span) -> Bool { @low <= other.low and other.high <= @high }
fn Span.length(self) -> F64 { @high - @low }

pub data Bounds { x: Span, y: Span }

pub fn Bounds.between(a: Point, b: Point) -> Bounds {
  Bounds {
    x: Span { low: min(a.x, b.x), high: max(a.x, b.x) },
    y: Span { low: min(a.y, b.y), high: max(a.y, b.y) },
  }
}

fn Bounds.union(self, other: Bounds) -> Bounds {
  Bounds { x: @x.union(other.x), y: @y.union(other.y) }
}

pub fn Bounds.meets(self, other: Bounds) -> Bool { @x.meets(other.x) and @y.meets(other.y) }
pub fn Bounds.covers(self, other: Bounds) -> Bool { @x.covers(other.x) and @y.covers(other.y) }
fn Bounds.girth(self) -> F64 { @x.length() + @y.length() }

// Laid out like a binary heap. Node 1 is the root, node n covers nodes 2n and 2n + 1, and the
// second half of the list holds the items. Searches name an item by its position among the items.
pub type Tree { nodes: List<Bounds> }

const root = 1

// Any order gives the right answers, but searches are quick only if neighbors in `items` are near
// each other on the map.
pub fn Tree.new(items: [Bounds]) -> Tree {
  require not items.is_empty()

  var nodes = items + items
  for node in reverse root..items.size { nodes[node] = nodes[2 * node].union(nodes[2 * node + 1]) }
  Tree { nodes }
}

// Puts items in an order that suits `Tree.new`.
pub fn sort_by_nearness<T>(edit items: [T], bounds_of: fn(T) -> Bounds) {
  claim is_permutation(items, old items)

  if items.size <= 2 { return }
  var whole = bounds_of(items[0])
  for item in items { whole = whole.union(bounds_of(item)) }

  is_wide = whole.x.length() > whole.y.length()
  items.sort_by(item => if is_wide { bounds_of(item).x.low } else { bounds_of(item).y.low })
  half = items.size / 2
  sort_by_nearness(edit items[..half], bounds_of)
  sort_by_nearness(edit items[half..], bounds_of)
}

pub fn Tree.bounds(self) -> Bounds { @nodes[root] }

fn Tree.item_at(self, node: Int) -> Size? { Size.of(node - @nodes.size / 2) }

// Visits each item that's wanted. If a box is wanted, any box that covers it has to be wanted too.
pub fn Tree.search(self, is_wanted: fn(Bounds) -> Bool, visit: fn(Int)) {
  @search_below(root, is_wanted, visit)
}

fn Tree.search_below(self, node: Int, is_wanted: fn(Bounds) -> Bool, visit: fn(Int)) {
  if not is_wanted(@nodes[node]) { return }
  if @item_at(node) is some(item) { return visit(item) }
  @search_below(2 * node, is_wanted, visit)
  @search_below(2 * node + 1, is_wanted, visit)
}

// Visits each pair of this tree's items that meet, once.
pub fn Tree.each_pair<E>(self, visit: fn(Int, Int) fails E) {
  for node in root..@nodes.size / 2 { @join(2 * node, self, 2 * node + 1, visit) }
}

// Visits each of this tree's items with each of the other's that it meets.
pub fn Tree.each_pair_with<E>(self, other: Tree, visit: fn(Int, Int) fails E) {
  @join(root, other, root, visit)
}

fn Tree.join<E>(self, node: Int, other: Tree, other_node: Int, visit: fn(Int, Int) fails E) {
  if not @nodes[node].meets(other.nodes[other_node]) { return }
  splits_own_node = match (@item_at(node), other.item_at(other_node)) {
    (some(item), some(other_item)) => return visit(item, other_item)
    (some(_), none) => false
    (none, some(_)) => true
    (none, none) => @nodes[node].girth() > other.nodes[other_node].girth()
  }

  for child in 0..2 {
    if splits_own_node {
      @join(2 * node + child, other, other_node, visit)
    } else {
      @join(node, other, 2 * other_node + child, visit)
    }
  }
}
