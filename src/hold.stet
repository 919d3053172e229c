// Divides a repaired set in two: the shapes that can be loaded, and those that are held back.
import ./assembly { Shapefile, assemble, leads_to }
import ./attributes { table_of_rows }
import ./format { is_made_from, listed_shape, row_in }
import ./header { Draft, Header }
import ./index { read_index }
import ./repair { Outcome }
import ./report { Finding, Report }
import ./shape { kind_of }
import ./shape_repair { reach_of_repaired, repair_shape }

// `rows` are the positions that its shapes had in the whole set.
pub data Part { rows: List<Size>, set: Shapefile }
pub data Division { passed: Part, held: Part, report: Report }

pub table Indivisible | description: Str {
  faulty_table        | "the table has faults, so its rows can't be divided safely"
}

pub fn divide(take whole: Outcome) -> Division {
  // A shape is held if it has a fault, and otherwise it passes. None is in both sets.
  claim if succeeds {
    every row in 0..(old whole.set.index.size - 100) / 8 {
      result.held.rows.has(row)
          == (old whole.report.findings).any(finding => is_fault_of(finding, row))
        and result.passed.rows.has(row) != result.held.rows.has(row)
    }
  }

  // Each set has its shapes once each, in the delivered order and with their own rows.
  claim if succeeds {
    is_part_of(result.passed, old whole.set) and is_part_of(result.held, old whole.set)
  }

  claim if succeeds {
    is_rising(result.passed.rows) and is_rising(result.held.rows)
  }

  // The report has just as many unrepaired lines as it had.
  claim if succeeds {
    result.report.count(:unrepaired) == (old whole.report).count(:unrepaired)
  }

  if whole.report.has_table_fault() { fail Indivisible.faulty_table }

  var is_held = List.filled(read_index(whole.set.index).size, false)
  for at, finding in whole.report.findings {
    invariant every row, held in is_held {
      held == whole.report.findings[..at].any(done => is_fault_of(done, row))
    }

    if finding is :shape_fault(fault) { is_held[fault.shape - 1] = true }
  }

  rows = List.filled_by(is_held.size, row => Size(row))
  prove every row in 0..is_held.size { rows[row] == row and rows.has(row) }
  var later = Report {}
  passed = part_of(whole.set, rows.filter(row => not is_held[row]), edit later)
  held = part_of(whole.set, rows.filter(row => is_held[row]), edit later)
  prove every row in 0..is_held.size {
    held.rows.has(row) == is_held[row] and passed.rows.has(row) != is_held[row]
  }

  whole.report.findings += later.findings.filter(finding => finding is :fixable(_))
  Division { passed, held, report: take whole.report }
}

spec fn is_fault_of(finding: Finding, row: Int) -> Bool {
  finding is :shape_fault(fault) and fault.shape == row + 1
}

spec fn is_rising(rows: [Size]) -> Bool {
  every later in 0..rows.size {
    every earlier in 0..later { rows[earlier] < rows[later] }
  }
}

// Entry n leads to record number n. That and row n come from one position in the whole set, and the
// part has no other entries or rows.
pub spec fn is_part_of(part: Part, whole: Shapefile) -> Bool {
  part.set.index.size == 100 + 8 * part.rows.size
    and part.set.table.le32(4) is some(count)
    and count == part.rows.size
    and every at, row in part.rows {
      written = listed_shape(part.set.index, part.set.geometry, at)
      leads_to(part.set.index, part.set.geometry, at, written)
        and is_made_from(written, listed_shape(whole.index, whole.geometry, row))
        and row_in(part.set.table, at) == row_in(whole.table, row)
    }
}

fn part_of(whole: Shapefile, take rows: List<Size>, edit report: Report) -> Part {
  claim if succeeds { result.rows == old rows and is_part_of(result, whole) }

  stated = Header.read(whole.geometry)
  places = read_index(whole.index)
  var shapes = rows.map(row => copy places[row].content(whole.geometry))
  var draft = Draft(stated, shapes.filter_map(content => kind_of(content)))

  // If just polygons of another kind are held, a check will overrule the header and read them. It
  // mustn't find anything to fix.
  if draft.kind != stated.kind {
    for at, row in rows {
      shapes[at] = repair_shape(shapes[at], draft.kind, row + 1, edit report).content
    }
  }

  for content in shapes { draft.cover(reach_of_repaired(content, draft.kind)) }

  set = assemble(draft.header(), shapes, table_of_rows(whole.table, rows))
  Part { rows, set }
}

// Says where each held shape has gone.
pub fn Division.held_lines(self) -> List<Text> {
  List.filled_by(@held.rows.size, at => {
    "held: shape {@held.rows[at] + 1} is shape {at + 1} of the held set"
  })
}

// No description has a double quote in it, so none needs escaping.
pub fn Division.faults_csv(self) -> Text {
  var csv = "shape,held_shape,x,y,fault\n"
  for finding in @report.findings {
    :shape_fault(fault) = finding else continue
    held_shape = @held.rows.partition_point(row => row < fault.shape)
    place = if fault.site.point() is some(point) { "{point.x},{point.y}" } else { "," }
    csv.add("{fault.shape},{held_shape},{place},\"{fault.description}\"\n")
  }

  csv
}
