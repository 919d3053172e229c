// A closed ring, and the ways in which it can run into itself or another. Rings may touch at a
// point, as the format allows, but they may neither cross nor share a stretch of line.
import ./bounds { Bounds, Tree }
import ./plane { Point, Side, intersection, side }

// `corners` leaves out the closing point, and any point that repeats the one before it. Edge n runs
// from corner n to the next, and is item n of `edges`.
pub type Ring { corners: List<Point>, edges: Tree }

pub table Defect | description: Str {
  unclosed       | "doesn't end where it starts"
  too_few_points | "has too few points to enclose anything"
}

pub fn Ring.new(points: [Point]) -> Ring {
  if points.first() != points.last() { fail Defect.unclosed }
  var corners = copy points
  corners.dedup()
  _ = corners.pop()
  if corners.size < 3 { fail Defect.too_few_points }

  boxes = List.filled_by(corners.size, at => edge_at(corners, at).bounds())
  Ring { corners, edges: Tree(boxes) }
}

pub fn Ring.bounds(self) -> Bounds { @edges.bounds() }

// The ring mustn't conflict with itself.
pub fn Ring.is_clockwise(self) -> Bool {
  var extreme = @corners[0]
  for corner in @corners {
    if corner.is_before(extreme) { extreme = corner }
  }

  // A ring that touches itself may pass its westernmost corner more than once. The lowest edge
  // there has the outside below it, so a clockwise ring arrives along that edge.
  var lowest: Point? = none, arrives_along_lowest = false
  for at, corner in @corners {
    if corner != extreme { continue }
    edge = edge_at(@corners, at)
    for (neighbor, arrives) in [(edge.before, true), (edge.end, false)] {
      if lowest is some(point) and side(extreme, point, neighbor) is not :right { continue }
      lowest = neighbor
      arrives_along_lowest = arrives
    }
  }

  arrives_along_lowest
}

// The rings mustn't conflict. Every corner of `inner` may lie on this ring, so the test is made
// from an infinitely short way along its first edge. That spot is inside if a ray from it, due
// east, passes through this ring an odd number of times.
pub fn Ring.encloses(self, inner: Ring) -> Bool {
  (spot, toward) = (inner.corners[0], inner.corners[1])
  ray = Bounds.between(spot, Point { x: F64.max_value(), y: spot.y })
  var is_inside = false
  @edges.search(
    box => box.meets(ray),
    at => {
      if edge_at(@corners, at).is_east_of(spot, toward) { is_inside = not is_inside }
    },
  )

  is_inside
}

// `before` is the corner that the ring came from to reach `start`.
pub data Edge { before: Point, start: Point, end: Point }

fn edge_at(corners: [Point], at: Int) -> Edge {
  last = corners.size - 1
  Edge {
    before: corners[if at == 0 { last } else { at - 1 }],
    start: corners[at],
    end: corners[if at == last { 0 } else { at + 1 }],
  }
}

fn Edge.bounds(self) -> Bounds { Bounds.between(@start, @end) }

// Whether the edge passes due east of a point that's just off `spot`, in the direction of `toward`.
fn Edge.is_east_of(self, spot: Point, toward: Point) -> Bool {
  (south, north) = if @start.y < @end.y { (@start, @end) } else { (@end, @start) }
  is_level = if toward.y < spot.y {
    south.y < spot.y <= north.y
  } else {
    south.y <= spot.y < north.y
  }

  if not is_level { return false }

  match side(south, north, spot) {
    :left => true
    :right => false
    :on => side(south, north, toward) is :left
  }
}

pub table Contact | verb: Str {
  crossing        | "crosses"
  overlap         | "runs along"
}

// `edge` is the one that's named, and `other` is one that it crosses or runs along.
pub data Conflict { contact: Contact, edge: Edge, other: Edge }

// Returns where the edges cross, or one end of the stretch that they share.
pub fn Conflict.point(self) -> Point {
  match @contact {
    :overlap => start_of_stretch(@edge, @other)

    // Paths may cross at a corner that they leave along one line.
    :crossing if @edge.start == @other.start => @edge.start
    :crossing => intersection(@edge.start, @edge.end, @other.start, @other.end)
  }
}

// Returns the first crossing, or failing that the first overlap.
pub fn Ring.conflict_with_itself(self) -> Conflict? {
  var overlap: Conflict? = none
  @edges.each_pair((a, b) => {
    compare_edges(edge_at(@corners, a), edge_at(@corners, b), edit overlap)
  }) catch crossing {
    return crossing
  }

  overlap
}

// The same for two rings. The conflict names one of this ring's edges.
pub fn Ring.conflict_with(self, other: Ring) -> Conflict? {
  var overlap: Conflict? = none
  @edges.each_pair_with(other.edges, (a, b) => {
    compare_edges(edge_at(@corners, a), edge_at(other.corners, b), edit overlap)
  }) catch crossing {
    return crossing
  }

  overlap
}

// A crossing is a failure so that it ends the search. A ring whose points were shuffled has
// billions.
fn compare_edges(edge: Edge, other: Edge, edit first_overlap: Conflict?) {
  contact = contact_between(edge, other) else return
  if contact is :crossing { fail Conflict { contact, edge, other } }
  edit first = first_overlap else {
    first_overlap = Conflict { contact, edge, other }
    return
  }

  // A stretch may go on along several edges, so the one where it begins is kept.
  if (edge == first.edge or other == first.edge)
      and start_of_stretch(edge, other).is_before(first.point()) {
    first.other = if edge == first.edge { other } else { edge }
  }
}

// An edge owns its start but not its end, so a meeting at a corner is judged by the edge that
// leaves that corner.
fn contact_between(a: Edge, b: Edge) -> Contact? {
  (b_start, b_end) = (side(a.start, a.end, b.start), side(a.start, a.end, b.end))
  if b_start == b_end {
    if b_start is not :on { return none }
    if share_a_stretch(a, b) { return :overlap }
    return if a.start == b.start { contact_at(a.start, a, b) } else { none }
  }

  (a_start, a_end) = (side(b.start, b.end, a.start), side(b.start, b.end, a.end))
  if a_start == a_end or a_end is :on or b_end is :on { return none }
  if a_start is not :on and b_start is not :on { return :crossing }
  contact_at(if a_start is :on { a.start } else { b.start }, a, b)
}

// Paths that meet at a corner cross if b arrives on one side of a and leaves on the other.
fn contact_at(corner: Point, a: Edge, b: Edge) -> Contact? {
  a_from = if a.start == corner { a.before } else { a.start }
  b_from = if b.start == corner { b.before } else { b.start }
  sides = (side_of_bend(a_from, corner, a.end, b_from), side_of_bend(a_from, corner, a.end, b.end))
  if sides is (:left, :right) | (:right, :left) { :crossing } else { none }
}

// The two edges have to lie on one line.
fn share_a_stretch(a: Edge, b: Edge) -> Bool {
  (a_first, a_last) = a.ends_in_order()
  (b_first, b_last) = b.ends_in_order()
  a_first.is_before(b_last) and b_first.is_before(a_last)
}

// The two edges have to share a stretch.
fn start_of_stretch(a: Edge, b: Edge) -> Point {
  (a_first, b_first) = (a.ends_in_order().0, b.ends_in_order().0)
  if a_first.is_before(b_first) { b_first } else { a_first }
}

fn Edge.ends_in_order(self) -> (Point, Point) {
  if @start.is_before(@end) { (@start, @end) } else { (@end, @start) }
}

// Returns the side of the path through `corner` that a short step from there toward `target` is on.
fn side_of_bend(start: Point, corner: Point, end: Point, target: Point) -> Side {
  (of_first, of_second) = (side(start, corner, target), side(corner, end, target))
  if of_first == of_second { return of_first }
  outside: Side = match side(start, corner, end) {
    :left => :right
    :right => :left
    :on => return :on  // A path that doubles back has no sides, and is found as an overlap.
  }

  if of_first == outside or of_second == outside { outside } else { :on }
}
