// Corrects one shape's ring directions, bounding box and length.
import ./extent { Reach, Vertex }
import ./format { code_in, holds_ring, is_made_from, points_in, seems_wiped, turning_keeps_points }
import ./nesting { Fault, Nesting, Placement, nest }
import ./plane { Point }
import ./report { Report, ShapeFault, Site }
import ./shape { Kind, Polygon, Shape, decode, encode }

// `reach` is none if the shape couldn't be read.
pub data Repaired { content: List<u8>, reach: Reach? }

pub fn repair_shape(content: [u8], kind: Kind, number: Int, edit report: Report) -> Repaired {
  // No coordinate, height or measure is moved, added or dropped.
  claim is_made_from(result.content, content)

  // Only zeros are cut off.
  claim result.content.size <= content.size
    and every byte in content[result.content.size..] { byte == 0 }

  // A record with room for a triangle is never cut down to a shape without points.
  claim if content.size >= 112 and (code_in(content) == 0 or points_in(content) == 0) {
    result.content.size == content.size
  }

  // A shape that can't be read isn't repaired, and one that can, with nothing after it, is.
  claim if decode(content, kind) fails { result.reach is none }
  claim if decode(content, kind) returns read_shape and read_shape.size() == content.size {
    result.reach is not none
  }

  // Nor is one whose points seem to have been wiped, so its box stays as the sign of that.
  claim if seems_wiped(content) { result.reach is none }

  // A shape that isn't repaired is copied, and reported.
  claim if result.reach is none {
    result.content == content and report.findings.last() is some(:shape_fault(_))
  }

  // Any other is written with just the rings turned whose direction doesn't suit their depth.
  claim if result.reach is not none and decode(content, kind) returns :polygon(polygon) {
    every at, ring in polygon.rings {
      holds_ring(
        result.content,
        at,
        if is_turned(nest(paths_of(polygon.rings)), at) { ring.reversed() } else { ring },
      )
    }
  }

  var found = decode(content, kind) catch damage {
    return left_as_it_is(content, number, damage.description, edit report)
  }

  surplus = content[found.size()..]
  if not surplus.is_empty() {
    if not is_padding(surplus, found) {
      reason = "it holds more than its counts account for"
      return left_as_it_is(content, number, reason, edit report)
    }

    report.add(:fixable("shape {number}: its length includes {surplus.size} bytes of padding"))
  }

  spec delivered = found
  var reach = Reach {}
  if edit found is :polygon(polygon) {
    arrangement = turn_backwards_rings(edit polygon.rings)
    report_rings(arrangement, polygon.rings, number, edit report)
    reach = polygon.reach()
    fitted = polygon.extent.fitted_to(reach)
    if fitted != polygon.extent {
      report.add(:fixable("shape {number}: its bounding box doesn't match its points"))
      polygon.extent = fitted
    }
  }

  written = encode(found)
  prove written.size == content.size - surplus.size
  proof if found is :polygon(after) and delivered is :polygon(before) {
    turning_keeps_points(written, after.rings, content, before.rings)
  }

  Repaired { content: written, reach }
}

// Returns the reach that `repair_shape` gave these contents, without the cost of nesting their
// rings again. Padding has been cut off by now, so any bytes after the shape mean that it wasn't
// read.
pub fn reach_of_repaired(content: [u8], kind: Kind) -> Reach? {
  found = decode(content, kind) catch _ { return none }
  if found.size() != content.size { return none }
  if found is :polygon(polygon) { polygon.reach() } else { Reach {} }
}

spec fn is_turned(found: Nesting, ring: Int) -> Bool {
  found is :nested(placements)
    and placements.get(ring) is some(placement)
    and placement.is_clockwise != (placement.depth % 2 == 0)
}

fn left_as_it_is(content: [u8], number: Int, reason: Str, edit report: Report) -> Repaired {
  report.add_shape_fault(ShapeFault { shape: number, description: reason })
  Repaired { content: copy content, reach: none }
}

const triangle_size = 112

// Zeros aren't padding where they could be a polygon that was wiped, or an open ring's uncounted
// point at the origin.
fn is_padding(surplus: [u8], after: Shape) -> Bool {
  if surplus.any(byte => byte != 0) { return false }
  if after is :polygon(polygon) and polygon.rings.last() is some(ring) and not ring.is_empty() {
    return ring.first()?.point == ring.last()?.point
  }

  after.size() + surplus.size < triangle_size
}

// Returns how the rings were found, before any was turned.
fn turn_backwards_rings(edit rings: List<List<Vertex>>) -> Nesting {
  // No vertex is moved, added or dropped, or parted from its height and its measure.
  claim rings.size == old rings.size
  claim every at in 0..rings.size {
    identical(rings[at], (old rings)[at]) or identical(rings[at], (old rings)[at].reversed())
  }

  // If any ring is at fault, nothing is guessed.
  claim if result is :faulty(_) { identical(rings, old rings) }

  // The answer is the one for these rings' points.
  claim identical(result, nest(paths_of(old rings)))

  // Otherwise every ring is left running clockwise exactly if an even number are around it.
  claim if result is :nested(placements) {
    placements.size == rings.size and every at, placement in placements {
      if placement.is_clockwise == (placement.depth % 2 == 0) {
        identical(rings[at], (old rings)[at])
      } else {
        identical(rings[at], (old rings)[at].reversed())
      }
    }
  }

  found = nest(paths_of(rings))
  if found is :nested(placements) {
    for at, placement in placements {
      if placement.is_backwards() { rings[at].reverse() }
    }
  }

  found
}

fn paths_of(rings: [List<Vertex>]) -> List<List<Point>> {
  rings.map(ring => ring.map(vertex => vertex.point))
}

fn report_rings(found: Nesting, rings: [List<Vertex>], number: Int, edit report: Report) {
  match found {
    :nested(placements) => for at, placement in placements {
      if placement.is_backwards() {
        report.add(:fixable("shape {number}: ring {at + 1} {describe_backwards(placement)}"))
      }
    }
    :faulty(faults) => for fault in faults {
      site = site_of(fault, rings)
      report.add_shape_fault(ShapeFault { shape: number, description: describe_fault(fault), site })
    }
  }
}

fn site_of(fault: Fault, rings: [List<Vertex>]) -> Site {
  match fault {
    :conflict(_, _, conflict) => :conflict(conflict)
    :defect(ring, _) if rings[ring].is_empty() => :nowhere
    :defect(ring, :unclosed) => :at(rings[ring][rings[ring].size - 1].point)
    :defect(ring, :too_few_points) => :at(rings[ring][0].point)
  }
}

fn describe_backwards(placement: Placement) -> Text {
  parent = placement.parent else return "is an outline, but runs counterclockwise"
  if placement.is_hole() {
    "is a hole in ring {parent + 1}, but runs clockwise"
  } else {
    "is an island in ring {parent + 1}, but runs counterclockwise"
  }
}

fn describe_fault(fault: Fault) -> Text {
  match fault {
    :defect(ring, defect) => "ring {ring + 1} {defect.description}"
    :conflict(ring, other, conflict) => {
      whom = if other == ring { "itself" } else { "ring {other + 1}" }
      edge = "{describe_point(conflict.edge.start)} and {describe_point(conflict.edge.end)}"
      "ring {ring + 1} {conflict.contact.verb} {whom} between {edge}"
    }
  }
}

fn describe_point(point: Point) -> Text { "({point.x}, {point.y})" }
