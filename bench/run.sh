# The scripts in test/ source this file, from the project's folder.

folder=$(mktemp -d)
trap 'rm -rf "$folder"' EXIT

# Builds a benchmark and gives it 30 seconds. Its report is shown even if it fails.
run_benchmark() {
  stet build "$1" -o "$folder/benchmark"
  status=0
  timeout 30 "$folder/benchmark" > "$folder/report" || status=$?
  cat "$folder/report"
  return "$status"
}

# Fails unless just this many lines of the report match a pattern.
expect_lines() {
  if [ "$(grep -c "$2" "$folder/report")" != "$1" ]; then
    echo "The report should have $1 of: $2" >&2
    return 1
  fi
}
