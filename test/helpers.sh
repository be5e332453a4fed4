# What the scripts in this folder share. It has no #! line, so it isn't run as one of them.

# Prints a history file, with one event on each line. The first argument is an awk program whose
# `events` function calls `event` for each. Any others are awk's options.
write_history() {
  program=$1
  shift
  awk "$@" '
    function party(role, person) { return "{\"role\":\"" role "\",\"person\":\"" person "\"}" }
    function to(recipient) { return ",\"to\":" recipient }
    function text(words) { return ",\"text\":\"" words "\"" }

    # The kind of a decision is its verdict.
    function event(kind, by, rest) {
      kind = kind ~ /^(accept|revise|reject)$/ ? "{\"decision\":\"" kind "\"}" : "\"" kind "\""
      printf "%s{\"date\":\"2027-01-04\",\"kind\":%s,\"by\":%s%s}\n", comma, kind, by, rest
      comma = ","
    }

    BEGIN {
      ann = party("author", "Ann")
      eve = party("editor", "Eve")
      rosa = party("reviewer", "Rosa")
      print "{\"events\":["
      events()
      print "]}"
    }
  '"$program"
}

expect_line() {
  grep -qxF -- "$2" "$1" || { echo "expected the line '$2' in $1"; exit 1; }
}
