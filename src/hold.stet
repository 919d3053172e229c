// Divides a repaired set in two: the shapes that can be loaded, and those that are held back.
import ./assembly { assemble }
import ./attributes { table_of_rows }
import ./extent { Reach }
import ./header { Header }
import ./records { read_index }
import ./repair { Outcome, true_kind }
import ./report { Report }
import ./shape { Kind, decode, kind_of }
import ./shape_repair { repair_shape }

// `rows` are the positions that its shapes had in the whole set.
pub data Part { rows: List<Size>, geometry: List<u8>, index: List<u8>, table: List<u8> }
pub data Division { passed: Part, held: Part, report: Report }

pub table Indivisible | description: Str {
  faulty_table        | "the table has faults, so its rows can't be divided safely"
}

pub fn divide(take whole: Outcome) -> Division {
  // A fault that isn't a shape's is the table's.
  if whole.report.count(:unrepaired) > whole.report.shape_faults.size {
    fail Indivisible.faulty_table
  }

  var is_held = List.filled(read_index(whole.index).size, false)
  for fault in whole.report.shape_faults { is_held[fault.shape - 1] = true }

  rows = List.filled_by(is_held.size, row => Size(row))
  var later = Report {}
  passed = part_of(whole, rows.filter(row => not is_held[row]), edit later)
  held = part_of(whole, rows.filter(row => is_held[row]), edit later)
  whole.report.findings += later.findings.filter(finding => finding.verdict is :fixable)
  Division { passed, held, report: take whole.report }
}

fn part_of(whole: Outcome, take rows: List<Size>, edit report: Report) -> Part {
  stated = Header.read(whole.geometry)
  places = read_index(whole.index)
  var shapes = rows.map(row => copy places[row].content(whole.geometry))

  // If just polygons of another kind are held, a check will overrule the header and read them. It
  // mustn't find anything to fix.
  kind = true_kind(stated.kind, shapes.filter_map(content => kind_of(content)))
  if kind != stated.kind {
    for at, row in rows {
      shapes[at] = repair_shape(shapes[at], kind, row + 1, edit report).content
    }
  }

  // A shape that can't be read could be anywhere in the whole set's box.
  var reach = Reach {}
  for content in shapes {
    reach = reach.union(reach_of(content, kind) else stated.extent.reach())
  }

  files = assemble(Header { kind, extent: stated.extent.fitted_to(reach) }, shapes)
  table = table_of_rows(whole.table, rows)
  Part { rows, geometry: files.geometry, index: files.index, table }
}

// Returns none if the shape can't be read. It has been repaired, so what follows it isn't padding.
fn reach_of(content: [u8], kind: Kind) -> Reach? {
  found = decode(content, kind) catch _ { return none }
  if found.size() != content.size { return none }
  if found is :polygon(polygon) { polygon.reach() } else { Reach {} }
}

// The report's lines once both sets have been written, with its summary.
pub fn Division.lines(self) -> List<Text> {
  var lines = @report.lines(is_written: true)
  for at, row in @held.rows {
    lines.push("held: shape {row + 1} is shape {at + 1} of the held set")
  }

  counts = "{@passed.rows.size} passed, {@held.rows.size} held"
  lines.push("{@report.summary(is_written: true)}; {counts}")
  lines
}

// No description has a double quote in it, so none needs escaping.
pub fn Division.faults_csv(self) -> Text {
  var csv = "shape,held_shape,x,y,fault\n"
  for fault in @report.shape_faults {
    held_shape = @held.rows.partition_point(row => row < fault.shape)
    place = if fault.site.point() is some(point) { "{point.x},{point.y}" } else { "," }
    csv.add("{fault.shape},{held_shape},{place},\"{fault.description}\"\n")
  }

  csv
}
