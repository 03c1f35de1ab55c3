#!/bin/sh
# Ships a program that imports the package, as a user would. A release inside this repository says
# nothing about theirs, which proves the package's claims again, for their types.

set -eu
package=$(cd "$(dirname "$0")/.." && pwd)
work=$(mktemp -d)
trap 'rm -rf "$work"' EXIT

stet new "$work/app" tool empty > /dev/null
cd "$work/app"
stet add "$package" local/fairmap > /dev/null
awk '/^```/ { inside = !inside && !blocks++; next } inside' "$package/README.md" > src/main.stet
stet release
test "$(out/main)" = "crawler lost a: contents of a"
