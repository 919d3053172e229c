// Corrects one shape's ring directions, bounding box and length.
import ./extent { Reach, Vertex }
import ./nesting { Fault, Nesting, Placement, nest }
import ./plane { Point }
import ./report { Report }
import ./shape { Kind, Polygon, Shape, decode, encode }

// `reach` is none if the shape couldn't be read.
pub data Repaired { content: List<u8>, reach: Reach? }

// Zeros after a shape are only taken for padding if `may_be_padded`. Otherwise a record that was
// wiped would pass for an empty shape.
pub fn repair_shape(
  content: [u8],
  kind: Kind,
  number: Int,
  may_be_padded: Bool,
  edit report: Report,
) -> Repaired {
  var found = decode(content, kind) catch damage {
    return left_as_it_is(content, number, damage.description, edit report)
  }

  surplus = content[found.size()..]
  if not surplus.is_empty() {
    if not (may_be_padded and is_padding(surplus, found)) {
      return left_as_it_is(
        content,
        number,
        "it holds more than its counts account for",
        edit report,
      )
    }

    report.add(:fixable, "shape {number}: its length includes {surplus.size} bytes of padding")
  }

  var reach = Reach {}
  if edit found is :polygon(polygon) {
    report_rings(turn_backwards_rings(edit polygon.rings), number, edit report)
    reach = polygon.reach()
    fitted = polygon.extent.fitted_to(reach)
    if fitted != polygon.extent {
      report.add(:fixable, "shape {number}: its bounding box doesn't match its points")
      polygon.extent = fitted
    }
  }

  Repaired { content: encode(found), reach }
}

fn left_as_it_is(content: [u8], number: Int, reason: Str, edit report: Report) -> Repaired {
  report.add(:unrepaired, "shape {number}: {reason}")
  Repaired { content: copy content, reach: none }
}

// After a ring that isn't closed, zeros could be a point at the origin that wasn't counted.
fn is_padding(surplus: [u8], after: Shape) -> Bool {
  is_open = after is :polygon(polygon)
    and polygon.rings.last() is some(ring)
    and ring.first()?.point != ring.last()?.point
  not is_open and surplus.all(byte => byte == 0)
}

// Returns how the rings were found, before any was turned.
fn turn_backwards_rings(edit rings: List<List<Vertex>>) -> Nesting {
  // No vertex is moved, added or dropped, or parted from its height and its measure.
  claim rings.size == old rings.size
  claim every at in 0..rings.size {
    identical(rings[at], (old rings)[at]) or identical(rings[at], (old rings)[at].reversed())
  }

  // If any ring is at fault, nothing is guessed.
  claim if result is :faulty(_) { identical(rings, old rings) }

  found = nest(rings.map(ring => ring.map(vertex => vertex.point)))
  if found is :nested(placements) {
    for at, placement in placements {
      if placement.is_backwards() { rings[at].reverse() }
    }
  }

  found
}

fn report_rings(found: Nesting, number: Int, edit report: Report) {
  match found {
    :nested(placements) => for at, placement in placements {
      if placement.is_backwards() {
        report.add(:fixable, "shape {number}: ring {at + 1} {describe_backwards(placement)}")
      }
    }
    :faulty(faults) => for fault in faults {
      report.add(:unrepaired, "shape {number}: {describe_fault(fault)}")
    }
  }
}

fn describe_backwards(placement: Placement) -> Text {
  parent = placement.parent else return "is an outline, but runs counterclockwise"
  if placement.is_hole() {
    "is a hole in ring {parent + 1}, but runs clockwise"
  } else {
    "is an island in ring {parent + 1}, but runs counterclockwise"
  }
}

fn describe_fault(fault: Fault) -> Text {
  match fault {
    :defect(ring, defect) => "ring {ring + 1} {defect.description}"
    :conflict(ring, other, conflict) => {
      whom = if other == ring { "itself" } else { "ring {other + 1}" }
      edge = "{describe_point(conflict.edge.start)} and {describe_point(conflict.edge.end)}"
      "ring {ring + 1} {conflict.contact.verb} {whom} between {edge}"
    }
  }
}

fn describe_point(point: Point) -> Text { "({point.x}, {point.y})" }
