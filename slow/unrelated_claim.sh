#!/bin/sh
# Releases README.md's first program with one claim of its own, which has nothing to do with the
# kernel. Run it from the package's folder. It takes a few minutes, since that release proves many
# of the package's claims first.
set -eu

package=$PWD
work=$(mktemp -d)
trap 'rm -rf "$work"' EXIT

# Prints README.md's first block of code in this language.
first_block() {
  awk -v fence="\`\`\`$1" 'is_open && /^```/ { exit } is_open { print } $0 == fence { is_open = 1 }' \
    "$package/README.md"
}

stet new "$work/app" tool empty > /dev/null
cd "$work/app"
stet add "$package" tv/callchain
first_block stet | sed 's|^fn main() {$|&\n  _ = limit_volume(120)|' > src/main.stet
grep -q limit_volume src/main.stet
cat >> src/main.stet <<'STET'

fn limit_volume(volume: Int) -> Int {
  claim 0 <= result <= 100

  volume.clamp(0, 100)
}
STET

stet release --fresh
first_block text > "$work/shown"
out/main | diff "$work/shown" -
