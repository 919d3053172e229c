// Divides a repaired set in two: the shapes that can be loaded, and those that are held back.
import ./assembly { assemble }
import ./attributes { table_of_rows }
import ./extent { Reach }
import ./header { Header }
import ./records { read_index }
import ./repair { Outcome }
import ./report { Report }
import ./shape { Kind, decode }

// `rows` are the positions that its shapes had in the whole set.
pub data Part { rows: List<Size>, geometry: List<u8>, index: List<u8>, table: List<u8> }
pub data Division { passed: Part, held: Part, report: Report }

pub table Indivisible | description: Str {
  faulty_table        | "the table has faults, so its rows can't be divided safely"
}

pub fn divide(take whole: Outcome) -> Division {
  // A fault that isn't a shape's is the table's.
  if whole.report.count(:unrepaired) > whole.report.shape_faults.size {
    fail Indivisible.faulty_table
  }

  var is_held = List.filled(read_index(whole.index).size, false)
  for fault in whole.report.shape_faults { is_held[fault.shape - 1] = true }

  rows = List.filled_by(is_held.size, row => Size(row))
  passed = part_of(whole, rows.filter(row => not is_held[row]))
  held = part_of(whole, rows.filter(row => is_held[row]))
  Division { passed, held, report: take whole.report }
}

fn part_of(whole: Outcome, take rows: List<Size>) -> Part {
  stated = Header.read(whole.geometry)
  places = read_index(whole.index)
  shapes = rows.map(row => copy places[row].content(whole.geometry))

  // A shape that can't be read could be anywhere in the whole set's box.
  var reach = Reach {}
  for content in shapes {
    reach = reach.union(reach_of(content, stated.kind) else stated.extent.reach())
  }

  files = assemble(Header { kind: stated.kind, extent: stated.extent.fitted_to(reach) }, shapes)
  table = table_of_rows(whole.table, rows)
  Part { rows, geometry: files.geometry, index: files.index, table }
}

// Returns none if the shape can't be read. It has been repaired, so what follows it isn't padding.
fn reach_of(content: [u8], kind: Kind) -> Reach? {
  found = decode(content, kind) catch _ { return none }
  if found.size() != content.size { return none }
  if found is :polygon(polygon) { polygon.reach() } else { Reach {} }
}
