#!/bin/sh
# Tests --replace on a real disk, with links, pipes and odd names. It runs in an empty folder.
set -eu
. "$(dirname "$0")/empty_set.sh"

# Starts again, with a delivery in in/ and its last run in out/.
begin() {
  rm -rf in out link
  mkdir in
  write_empty_set in/plots
  "$PROGRAM" in/plots.shp --out out > report
}

# Takes the message, and then the arguments.
expect_no_change() {
  message=$1
  shift
  before=$(ls -ARil in out)
  code=0
  "$PROGRAM" "$@" --replace > report 2> err || code=$?
  if [ "$code" != 2 ] || [ -s report ] || [ "$(cat err)" != "shprepair: $message" ]; then
    echo "$*: expected exit code 2 and '$message', but got $code: $(cat report err)"
    exit 1
  fi
  [ "$before" = "$(ls -ARil in out)" ] || { echo "$*: something was changed"; exit 1; }
}

for make in 'ln -s plots.dbf out/plots.prj' 'ln -s nowhere out/plots.prj' 'ln -s ../in out/held' \
  'mkfifo out/plots.prj'; do
  begin
  $make
  expect_no_change "can't replace out: it holds files that aren't this set's" in/plots.shp -o out
done

# A delivered file that's a link into the folder would be lost with it.
for extension in shp shx dbf prj qix; do
  begin
  touch out/plots.prj out/plots.qix
  ln -sf "../out/plots.$extension" in/
  expect_no_change "can't replace out: it holds the delivered files" in/plots.shp -o out
done

begin
ln -s out link
expect_no_change "can't replace out: it holds the delivered files" link/plots.shp -o out
only_folders='and only a folder can be replaced'
expect_no_change "can't write the repaired set: link: it's a link, $only_folders" in/plots.shp -o link
expect_no_change "can't write the repaired set: plots.shp: it's a file, $only_folders" \
  in/plots.shp -o in/plots.shp

# A hard link is only another name, so the delivered file outlives it.
ln -f in/plots.shp out/plots.shp
"$PROGRAM" in/plots.shp --out out --replace > report
cmp in/plots.shp out/plots.shp

name=$(printf 'parc\351 1')  # It isn't UTF-8.
write_empty_set "$name"
for _ in new again; do "$PROGRAM" "$name.shp" --out odd --replace > report; done
cmp "$name.shp" "odd/$name.shp"
