#!/bin/sh
# Checks that an importer can't copy or forge a root, or write behind the heap's back. The proofs
# suppose that it can't, and only the types' declarations see to it.
set -eu

mkdir -p tmp
program=tmp/misuse.stet
trap 'rm -f "$program"' EXIT

# Checks a program that ends with these lines.
check() {
  {
    echo 'import frozengraph'
    echo 'fn main() {'
    echo '  var heap = frozengraph.GraphHeap<Int>()'
    echo '  var root = heap.allocate(0)'
    printf '  %s\n' "$@"
    echo '}'
  } > "$program"
  stet check "$program" 2>&1
}

# Takes an error's code, and then the lines that should cause it.
expect_error() {
  code=$1
  shift
  if ! check "$@" | grep -q "error: $code:"; then
    echo "expected the error $code from: $*"
    exit 1
  fi
}

check 'heap.release(root)'
expect_error use-after-move 'heap.release(root)' 'heap.release(root)'
expect_error use-after-move 'heap.discard(root)' 'heap.release(root)'
expect_error use-after-move 'heap.discard_all([root])' 'heap.release(root)'
expect_error unmet-trait 'heap.release(copy root)'
expect_error unmet-trait 'var twin = copy heap' 'twin.release(root)'
expect_error private-field 'heap.release(frozengraph.Root { id: root.id })'
expect_error private-field 'root.id = heap.allocate(1).id' 'heap.release(root)'
expect_error private-field '_ = heap.has(frozengraph.Id { index: 0, generation: 0, heap_tag: 0 })'
expect_error private-field 'heap.size = 0'
expect_error private-field 'heap.tag = 0'
expect_error private-field 'var id = root.id' 'id.heap_tag = 0'
expect_error immutable 'edit value = heap.value(root.id)' 'value = 1'
