#!/bin/sh
# Follows README.md in a new project: adds the package, copies the grant and runs the examples. Then
# checks what a built program prints when it releases another heap's root.
set -eu

package=$PWD
project=$(mktemp -d)
trap 'rm -rf "$project"' EXIT
cd "$project"

# Takes a name, and prints the block of code that follows <!-- example: NAME --> in README.md.
example() {
  awk -v marker="<!-- example: $1 -->" '
    $0 == marker { is_found = 1; getline; next }
    is_found && /^```$/ { exit }
    is_found { print }
    END { if (!is_found) { print "README.md has no " marker > "/dev/stderr"; exit 1 } }
  ' "$package/README.md"
}

stet new . tool empty
stet add "$package" local/frozengraph
example grant | tail -n +2 >> package.stet

example first > src/main.stet
stet run > output.txt
printf '1\nthe object is frozen\n2 freed\n' | diff - output.txt

example revise > src/main.stet
stet run > output.txt
printf 'the object has no field with that number\n3 objects\nterm\n2 freed\n3 freed\n' |
  diff - output.txt

# This `revise` cuts the copy of list, which points at itself, off from the draft. The second time,
# the grammar also holds a ring of a million.
example revise | sed '/^fn main/,$d' > src/main.stet
cat >> src/main.stet <<'END'
fn add_ring(edit heap: GraphHeap<Text>, holder: Id<Text>, size: Int) {
  var last = holder
  for _ in 0..size {
    next = heap.allocate("link")
    heap.add_field(last, next.id)
    last = next.id
    heap.release(next)
  }

  heap.add_field(last, heap.field(holder, 1))
}

fn main() {
  for ring_size in [0, 1_000_000] {
    var heap = GraphHeap<Text>()
    call = heap.allocate("call")
    list = heap.allocate("list")
    heap.add_field(call.id, list.id)
    for target in [call.id, list.id] { heap.add_field(list.id, target) }
    heap.release(list)
    if ring_size > 0 { add_ring(edit heap, call.id, ring_size) }
    heap.freeze(call.id)

    revised = revise(edit heap, call.id, call.id, "apply")
    id = revised.id
    Console.print("{heap.value(id)} {heap.is_frozen(id)} {heap.field(id, 0) == id} {heap.size}")
    Console.print("{heap.release(call)} {heap.release(revised)} {heap.size}")
  }
}
END
stet run > output.txt
printf 'apply true true 3\n2 1 0\napply true true 1000003\n2 1000001 0\n' | diff - output.txt

example shrink > src/main.stet
stet run > output.txt
printf '0 slots\n2 slots\n' | diff - output.txt

example add_child > src/main.stet
cat >> src/main.stet <<'END'

fn main() {
  var heap = GraphHeap<Text>(), other = GraphHeap<Text>()
  parent = heap.allocate("parent")
  heap.freeze(parent.id)
  add_child(edit heap, parent.id, "child") catch e { Console.print("{e}, size {heap.size}") }
  heap.release(other.allocate("foreign"))
}
END
stet build
status=0
tmp/main > output.txt 2> errors.txt || status=$?
echo 'the object is frozen, size 1' | diff - output.txt
cat errors.txt
test "$status" = 101
grep -q 'the root is from another heap' errors.txt
