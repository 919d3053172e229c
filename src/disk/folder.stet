// Writes the folder that `--out` names.
import error
import file_trees
import io
import system { Setting }
import ./delivery { File }
import ./replacing { check_replaceable }

// Makes the folder with all of its files in one step. It fails if the folder has anything in it,
// unless `replace` is true and all of that is an earlier copy of the set that `shp` names.
pub fn write_folder(folder: Path, files: [File], shp: Setting, replace: Bool) {
  claim never uses files except [
    files.read,
    file_trees.save_tree_with,
    file_trees.TreeWriter.add_file,
  ]
  claim before file_trees.save_tree_with(_, options, _) { options.replace_target == replace }
  claim before file_trees.save_tree_with(target, _, _) {
    target == folder and (not replace or check_replaceable(folder, shp) returned _)
  }

  if replace { check_replaceable(folder, shp) }
  replaced = if replace { io.stat(folder) } else { none }

  options = system.TreeOptions {
    max_total_bytes: files.sum(file => file.bytes.size),
    mode: 0o666,
    allow_empty_target: true,
    replace_target: replace,
  }

  file_trees.save_tree_with(folder, options, (edit tree) => {
    for file in files { tree.add_file(file.name, fill: add => add(file.bytes)) }

    // Writing can take a while, and whatever was put in the folder meanwhile would be lost.
    if replace { check_replaceable(folder, shp) }
  }) catch error.Error(e) {
    // The disk is synced once more after the swap, and by then it's too late to go back.
    if e.code == "other" and replaced is some(stat) and is_replaced(folder, stat) {
      fail NotDurable {}
    }

    fail e
  }
}

pub type NotDurable {}

// Whether the path now leads to another file or folder than it did.
fn is_replaced(path: Path, before: io.Stat) -> Bool {
  io.stat(path) is some(now) and not now.is_same_file(before)
}
