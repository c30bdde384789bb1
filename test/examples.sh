#!/bin/sh
# Copies the demo and the README's example into a program of their own, as a user would. Inside the
# package they can do things that a user's program can't.
set -eu

package=$PWD
scratch=$(mktemp -d)
trap 'rm -rf "$scratch"' EXIT

stet run demo/main.stet > "$scratch/session"

cd "$scratch"
stet new app tool empty > /dev/null
cd app
stet add "$package" you/tableheader > /dev/null

sed 's|^import tableheader|import you/tableheader|' "$package/demo/main.stet" > src/main.stet
stet run src/main.stet > ../printed
diff ../session ../printed
grep -qxF 'Drag Place: moved("Place")' ../printed

sed -n '/^```stet$/,/^```$/p' "$package/README.md" | grep -v '^```' > src/main.stet
stet run src/main.stet > ../printed
sed -n '/^```text$/,/^```$/p' "$package/README.md" | grep -v '^```' | diff - ../printed

# Only a type that says how can be printed from another package.
cat > src/main.stet << 'END'
import you/tableheader { Column, Group, Header, Item }

fn main() {
  items: List<Item> = [
    :column(Column { id: "a", label: `12" pipe` }),
    :column(Column { id: "b", is_hidden: true }),
    :column(Column { id: "c" }),
  ]

  var header = Header.new([:group(Group { id: "G", items, summary: "a", is_collapsed: true })], 800)
  header.cycle_sort("a")
  header.focus_on("a")
  for found in [header.hit(50, 40), header.hit(119, 40)] {
    if found is some(hit) { Console.print("{hit}") }
  }

  for cell in header.frame().cells { Console.print("{cell}") }
  for key in header.sort_keys() { Console.print("{key}") }
  for state in header.columns() { Console.print("{state}") }
}
END
stet run src/main.stet > ../printed
diff - ../printed << 'END'
cell("a")
grip("a")
group "G": label "", scrolling, x 0..120, y 0..32, visible 0..120, rows 0..1, columns 0..1, collapsed
column "a": label "12\" pipe", scrolling, x 0..120, y 32..64, visible 0..120, rows 1..2, columns 0..1, ascending 1, focused
"a" ascending
"a": label "12\" pipe", scrolling, 120 wide
"b": label "", scrolling, 120 wide, hidden
"c": label "", scrolling, 120 wide, folded
END
