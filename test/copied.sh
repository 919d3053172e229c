#!/bin/sh
# Changes a delivery on a real disk while it's being read. It runs in an empty folder.
set -eu
. "$(dirname "$0")/empty_set.sh"

# A set with no shapes. Its .prj is a pipe, so a run waits there, with the other files read.
deliver() {
  rm -rf plots.* out
  write_empty_set plots
  cp plots.shp plots.shx
  mkfifo plots.prj
  sleep 0.1  # So that the disk's clock has ticked.
}

# Takes the exit code, and a command to run while the program waits.
expect_exit() {
  deliver
  "$PROGRAM" plots.shp --out out > report 2> err &
  timeout 60 sh -c "{ $2; echo projection; } > plots.prj"
  code=0
  wait $! || code=$?
  [ "$code" = "$1" ] || { echo "$2: expected exit code $1, but got $code: $(cat err)"; exit 1; }
  if [ "$1" = 2 ] && { [ -e out ] || [ -s report ]; }; then echo "$2: it wrote something"; exit 1; fi
}

# The copy has the same size and the same time as the file that it overwrites.
for extension in shp shx dbf; do
  expect_exit 2 "cp -p plots.$extension next; cp -p next plots.$extension"
done

expect_exit 0 'cat plots.shp plots.shx plots.dbf > backup; touch plots.qml roads.shp'

# A check has no use for the .prj, so it doesn't matter that this one can't be looked at.
rm plots.prj
ln -s plots.prj plots.prj
"$PROGRAM" plots.shp > report
