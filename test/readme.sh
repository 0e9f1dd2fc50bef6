#!/bin/sh
# Runs each "$ tmp/decluster" command in README.md, and checks that it prints what's shown below it.
set -eu

# Writes N.command and N.shown for each. The output that's shown ends at the next line of prose.
awk '
  sub(/^    \$ tmp\/decluster /, "") { name = ++count; print > (name ".command"); next }
  /^[^ ]/ { name = "" }
  name { print substr($0, 5) > (name ".shown") }
' "$(dirname "$0")/../README.md"

# Only a line of "..." can stand for lines of the output that aren't shown.
matches() {
  awk '
    function fits(s, p) {
      if (s > shown_count) return p > printed_count
      if (p > printed_count) return 0
      if (shown[s] == "...") return fits(s + 1, p + 1) || fits(s, p + 1)
      return shown[s] == printed[p] && fits(s + 1, p + 1)
    }
    NR == FNR { shown[FNR] = $0; if ($0 != "") shown_count = FNR; next }
    { printed[++printed_count] = $0 }
    END { exit !fits(1, 1) }
  ' "$1" "$2"
}

for file in *.command; do
  arguments=$(cat "$file")
  "$PROGRAM" $arguments > printed
  matches "${file%.command}.shown" printed && continue
  echo "README.md doesn't show what '$arguments' prints:"
  cat printed
  exit 1
done
