#!/bin/sh
# Releases programs that import the package, each from a new project, as a user would. The
# package's own checks can't show what's asked of an importer.
set -eu

package=$PWD
work=$(mktemp -d)
trap 'rm -rf "$work"' EXIT

# Releases $work/NAME.stet, and leaves what it prints in $work/NAME.printed.
release() (
  echo "Releasing $1"
  stet new "$work/$1" tool > /dev/null
  cd "$work/$1"
  rm -r src/* test
  stet add "$package" tv/callchain
  sed 's|^import callchain|import tv/callchain|' "$work/$1.stet" > src/main.stet
  stet release --fresh
  out/main > "$work/$1.printed"

  # An importer doesn't get proofs/found/, and its searches go differently. So a release that had
  # to prove any of the package's claims could pass for this program and fail for the next.
  if ! grep -q '^claims: [0-9]*, not proved here' out/main.report; then
    echo "$1 had to prove the package's claims. Does a pub function have a proved require?"
    exit 1
  fi
)

# This program has to call every function that the package offers.
operations=$(sed -n 's/^pub fn \([A-Za-z]*\.\)*\([a-z_]*\).*/\2/p' \
  $(grep -l -e '^pub module' -e '^part of callchain' ./*.stet))
test -n "$operations"
for operation in $operations; do
  if ! grep -q "\.$operation(" test/every_operation.stet; then
    echo "test/every_operation.stet doesn't use $operation"
    exit 1
  fi
done

cp test/every_operation.stet "$work/every_operation.stet"
release every_operation

# A program in README.md begins with an import, and the next block of text is what it prints.
awk -v work="$work" '
  /^```/ { file = ""; kind = $0; is_first_line = 1; next }
  is_first_line && kind == "```stet" && /^import/ { file = work "/readme" ++count ".stet" }
  is_first_line && kind == "```text" { file = work "/readme" count ".shown" }
  { is_first_line = 0 }
  file != "" { print > file }
' README.md

test "$(ls "$work"/readme*.stet | wc -l)" -eq "$(grep -c '^fn main' README.md)"
for program in "$work"/readme*.stet; do
  name=$(basename "$program" .stet)
  release "$name"
  diff "$work/$name.shown" "$work/$name.printed"
done

cp demo/main.stet "$work/demo.stet"
release demo

# Each of the shorter examples has a file of what it prints.
for shown in demo/*.txt; do
  name=$(basename "$shown" .txt)
  cp "demo/$name.stet" "$work/$name.stet"
  release "$name"
  diff "$shown" "$work/$name.printed"
done
