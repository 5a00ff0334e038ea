#!/bin/sh
# Releases README.md's first program with one claim of its own, which has nothing to do with the
# kernel. Run it from the package's folder. It takes a few minutes, since that release proves many
# of the package's claims first.
. slow/helpers

first_block stet | sed 's|^fn main() {$|&\n  _ = limit_volume(120)|' > "$work/volume.stet"
grep -q limit_volume "$work/volume.stet"
cat >> "$work/volume.stet" <<'STET'

fn limit_volume(volume: Int) -> Int {
  claim 0 <= result <= 100

  volume.clamp(0, 100)
}
STET

release volume "$(first_block text)"
