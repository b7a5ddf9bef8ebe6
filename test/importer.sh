#!/bin/sh
# Follows README.md in a new project: adds the package, copies the grant and runs the examples. Then
# checks what a built program prints when it releases another heap's root.
set -eu

package=$PWD
project=$(mktemp -d)
trap 'rm -rf "$project"' EXIT
cd "$project"

# Takes a language and a number, and prints that one of README.md's blocks of code.
readme_block() {
  awk -v fence="\`\`\`$1" -v number="$2" '
    /^```$/ { is_inside = 0 }
    is_inside { print }
    $0 == fence && ++seen == number { is_inside = 1 }
  ' "$package/README.md"
}

stet new . tool empty
stet add "$package" local/frozengraph
readme_block text 1 | tail -n +2 >> package.stet

readme_block stet 1 > src/main.stet
stet run > output.txt
printf '1\nthe object is frozen\n2 freed\n' | diff - output.txt

readme_block stet 3 > src/main.stet
stet run > output.txt
printf 'the object has no field with that number\n3 objects\nterm\n2 freed\n3 freed\n' |
  diff - output.txt

readme_block stet 4 > src/main.stet
stet run > output.txt
printf '0 slots\n2 slots\n' | diff - output.txt

readme_block stet 2 > src/main.stet
cat >> src/main.stet <<'END'

fn main() {
  var heap = GraphHeap<Text>(), other = GraphHeap<Text>()
  parent = heap.allocate("parent")
  heap.freeze(parent.id)
  add_child(edit heap, parent.id, "child") catch e { Console.print("{e}, size {heap.size}") }
  heap.release(other.allocate("foreign"))
}
END
stet build
status=0
tmp/main > output.txt 2> errors.txt || status=$?
echo 'the object is frozen, size 1' | diff - output.txt
cat errors.txt
test "$status" = 101
grep -q 'the root is from another heap' errors.txt
