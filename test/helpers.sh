# Shared by the scripts here. It has no #! line, so it isn't run as a test.

# Prints the report in this file without its times, and with one space between its columns.
without_times() {
  awk '/%/ { $2 = ""; $3 = "" } { $0 = $0; $1 = $1; print }' "$@"
}

# The same, for just the methods' rows.
rows_without_times() {
  grep % "$1" | without_times
}
