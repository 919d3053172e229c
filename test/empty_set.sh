# A helper that the scripts source. It isn't a test itself.

# Writes NAME.shp and NAME.dbf for a set with no shapes. Its index would be a copy of the geometry.
write_empty_set() {
  { printf '\0\0\47\12'; head -c 23 /dev/zero; printf '\62\350\3\0\0\5'; head -c 67 /dev/zero; } > "$1.shp"
  { printf '\3\177\1\10\0\0\0\0\41\0\1'; head -c 21 /dev/zero; printf '\r\32'; } > "$1.dbf"
}
