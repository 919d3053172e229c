// Damages a set's bytes in every way, and traces which row each shape ends up with.
import random
import ./assembly { Shapefile }
import ./attributes { Unreadable }
import ./drawn { Drawn }
import ./header { Foreign }
import ./pairing { Doubt }
import ./repair { Outcome }
import ./samples { numbered, record, shapes_in, table_of }
import ./sets { repaired, set_of, sound_shapes }

fn expect_honest_and_settled(damaged: Shapefile, outcome: Outcome) {
  expect (outcome.report.count(:fixable) == 0) == (outcome.set == damaged)
  again = repaired(outcome.set)
  expect again.set == outcome.set
  expect again.report.findings
    == outcome.report.findings.filter(each => each.verdict() is not :fixable)
}

test "whichever byte of the geometry or the index is damaged, the other shapes keep their rows" {
  sound = set_of(sound_shapes())
  value: u8 = each(0, 1, 2, 5, 56, 255)

  // Damage to the file code or the shape type, in the first 36 bytes, makes it another kind of
  // file.
  for at in 36..sound.geometry.size + sound.index.size {
    var damaged = copy sound
    if at < sound.geometry.size {
      damaged.geometry[at] = value
    } else {
      damaged.index[at - sound.geometry.size] = value
    }

    outcome = repaired(damaged)
    expect_honest_and_settled(damaged, outcome)
    for row, content in shapes_in(Shapefile { ..sound, geometry: damaged.geometry }) {
      if content == shapes_in(sound)[row] { expect shapes_in(outcome.set)[row] == content }
    }
  }
}

// An item is a record, an entry of the index or a row.
type Harm = overwrite(u8) | cut_off | remove(u8) | insert_zeros(u8) | remove_item

type Target = geometry | index | table

// A byte of a damaged file, and the row that it belonged to in the sound one.
type Traced { value: u8, row: Int? = none }

fn traced(header: [u8], items: [List<u8>], tail: [u8] = []) -> List<Traced> {
  var bytes = header.map(value => Traced { value })
  for row, item in items { bytes += item.map(value => Traced { value, row }) }

  bytes + tail.map(value => Traced { value })
}

fn values_of(file: [Traced]) -> List<u8> { file.map(byte => byte.value) }

fn Harm.apply(self, edit file: List<Traced>, at: Int) {
  match self {
    :overwrite(value) => file[at].value = value
    :cut_off => file.truncate(at)
    :remove(count) => file.remove_range(at, min(at + count, file.size))
    :insert_zeros(count) => file = file[..at] + List.filled(count, Traced { value: 0 }) + file[at..]
    :remove_item => if file[at].row is some(row) { file.retain(byte => byte.row != row) }
  }
}

// Checks the outcome after each harm.
fn expect_refused_or_paired(sound: Shapefile, harms: [(Target, u16, Harm)]) {
  end_mark = sound.table.size - 1
  var files = [
    traced(sound.geometry[..100], numbered(shapes_in(sound))),
    traced(sound.index[..100], sound.index[100..].chunks(8).map(entry => copy entry)),
    traced(sound.table[..65], sound.table[65..end_mark].chunks(9).map(row => copy row), [0x1a]),
  ]

  var has_grown = [false; 3], has_shrunk = [false; 3]
  for (target, position, harm) in harms {
    size = files[Int(target)].size
    if size == 0 { continue }
    harm.apply(edit files[Int(target)], size - 1 - position % size)
    if files[Int(target)].size > size { has_grown[Int(target)] = true }
    if files[Int(target)].size < size { has_shrunk[Int(target)] = true }

    (geometry, index, table) = (values_of(files[0]), values_of(files[1]), values_of(files[2]))
    damaged = Shapefile { geometry, index, table }
    outcome = repaired(damaged) catch refusal {
      expect match refusal {
        Foreign(_) => geometry.first_items(100) != sound.geometry[..100]
        Unreadable(_) => table != sound.table
        Doubt(:index_disagrees) => index != sound.index or geometry != sound.geometry
        Doubt(:lacks_listed_edit(shape)) => 2 * index.load_be32(92 + 8 * shape) == geometry.size
        Doubt(:numbers_disagree) => geometry != sound.geometry
        Doubt(_) => geometry != sound.geometry or table != sound.table
      }

      continue
    }

    expect_honest_and_settled(damaged, outcome)

    // If a file has both lost and gained bytes, nothing need show that they weren't the same item.
    if [Target.geometry, :table].any(each => has_grown[Int(each)] and has_shrunk[Int(each)]) {
      continue
    }

    expect_own_shapes(sound, files[0], files[2], outcome)
  }
}

// Records start on whole words, after the file's header. If the next record's number has lost its
// first zeros, that looks the same as if this one had lost its last.
fn holds_record(geometry: [Traced], row: Int, content: [u8]) -> Bool {
  whole = record(row + 1, content).map(value => Traced { value, row })
  at = geometry.find_where(byte => byte.row == row) else return false
  if at < 100 or at % 2 == 1 or geometry[at..].first_items(whole.size) != whole { return false }
  after = values_of(geometry[at + whole.size..].first_items(4))
  after.is_empty() or after.starts_with([0, 0, 0])
}

// Zeros that were put after a polygon may be just as many as its measures would take.
fn is_same_shape(content: [u8], sound: [u8]) -> Bool {
  point_count = Int(sound.le32(40) else return content == sound)
  content == sound or content == sound + List.filled(16 + 8 * point_count, u8(0))
}

// No row has another's polygon, and a row whose record is still whole has just that.
fn expect_own_shapes(sound: Shapefile, geometry: [Traced], table: [Traced], outcome: Outcome) {
  shapes = shapes_in(sound)
  (rows_at, row_size) = (Int(outcome.set.table.load_le16(8)), Int(outcome.set.table.load_le16(10)))
  for row, content in shapes_in(outcome.set) {
    owners = table[rows_at + row * row_size..][..row_size].filter_map(byte => byte.row)

    is_whole = owners.all(owner => holds_record(geometry, owner, shapes[owner]))
    is_recognized = content.size > 100 and shapes.has(content)
    expect owners.is_empty()
      or owners.any(owner => is_same_shape(content, shapes[owner]))
      or not (is_whole or is_recognized)
  }
}

test "a badly damaged set is refused for that damage, or each row keeps its own shape" (
  harms: List<(Target, u16, Harm)>,
) {
  expect_refused_or_paired(set_of(sound_shapes()), harms)
}

test "a drawn set with damage anywhere is refused for that damage, or each row keeps its own shape" (
  seed: u64,
) {
  var rng = random.new(seed)
  for _ in 0..20 {
    drawn = Drawn(edit rng)
    table = table_of(drawn.shapes.size)
    sound = Shapefile { geometry: drawn.geometry(), index: drawn.index(), table }
    harms = List.filled_by(4, _ => {
      amount = u8(rng.below(if rng.chance(0.5) { 13 } else { 256 }))
      kinds: [Harm; 5] = [
        :overwrite(amount),
        :cut_off,
        :remove(amount),
        :insert_zeros(amount),
        :remove_item,
      ]
      (Target.all[rng.below(3)], u16(rng.below(65536)), kinds[rng.below(5)])
    })

    expect_refused_or_paired(sound, harms)
  }
}
