#!/bin/sh
# Ships each program in README.md and slow/callers.md from a new project that imports the package,
# as a user would. A release inside this repository says nothing about theirs, which proves the
# package's claims again, for their types. With no cache, each takes a minute or two.
#
# A program is a `stet` block. The line after it gives each line of its output, in backticks.

set -eu
package=$(cd "$(dirname "$0")/.." && pwd)
work=$(mktemp -d)
trap 'rm -rf "$work"' EXIT
cd "$work"

awk -F '`' '
  has_ended { for (i = 2; i < NF; i += 2) print $i > (name ".expected"); has_ended = 0 }
  /^```stet/ { name = FILENAME; sub(/.*\//, "", name); name = name "-" FNR; inside = 1; next }
  inside && /^```/ { inside = 0; has_ended = 1 }
  inside { print > (name ".stet") }
' "$package/README.md" "$package/slow/callers.md"

ship() {
  stet new "app-$1" tool empty &&
    cp "$1.stet" "app-$1/src/main.stet" &&
    cd "app-$1" &&
    stet add "$package" local/fairmap &&
    stet prove --thorough &&
    stet release &&
    out/main > printed &&
    diff "../$1.expected" printed
}

status=0
for program in *.stet; do
  name=${program%.stet}
  if (ship "$name") > log 2>&1; then
    echo "$name: shipped"
  else
    echo "$name: FAILED"
    tail -n 20 log
    status=1
  fi
done

exit $status
