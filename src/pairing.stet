// Decides which record goes with each row of the table. Three things speak to that: the order of
// the .shp file, the order of the index, and the records' own numbers.

// Why no pairing can be trusted.
pub type Doubt =
  | counts_differ(shapes: Size, rows: Size)
  | index_disagrees
  | numbers_disagree
  | both_have_shrunk
  | count_is_a_guess
  | edits_are_lost
  | has_later_record(shape: Int)
  | lacks_listed_edit(shape: Int)

pub fn Doubt.description(self) -> Text {
  match self {
    :counts_differ(shapes, rows) => "the geometry has {shapes.with_noun("shape", "shapes")}, but the table has {rows.with_noun("row", "rows")}"
    :index_disagrees => "the index and the geometry put the shapes in different orders"
    :numbers_disagree =>
      "the shapes are numbered out of order, and there's no sound index to settle it"
    :both_have_shrunk =>
      "rows and shapes have both been lost, and they may not have belonged together"
    :count_is_a_guess => "the geometry is too damaged to be sure how many shapes it has"
    :edits_are_lost => "the geometry is cut short, and has only an older copy of an edited shape"
    :has_later_record(shape) =>
      "shape {shape} has a later record than the one that the index leads to"
    :lacks_listed_edit(shape) =>
      "the index lists an edit of shape {shape} that the geometry doesn't have"
  }
}
