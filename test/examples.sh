#!/bin/sh
# Copies the demo and the README's example into a program of their own, as a user would. Inside the
# package they can do things that a user's program can't.
set -eu

package=$PWD
scratch=$(mktemp -d)
trap 'rm -rf "$scratch"' EXIT

stet run demo/main.stet > "$scratch/session"

cd "$scratch"
stet new app tool empty > /dev/null
cd app
stet add "$package" you/tableheader > /dev/null

sed 's|^import tableheader|import you/tableheader|' "$package/demo/main.stet" > src/main.stet
stet run src/main.stet > ../printed
diff ../session ../printed
grep -qxF 'Drag Place: moved("Place")' ../printed

sed -n '/^```stet$/,/^```$/p' "$package/README.md" | grep -v '^```' > src/main.stet
stet run src/main.stet > ../printed
grep -qxF 'sort by city, ascending' ../printed
