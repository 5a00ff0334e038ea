#!/bin/sh
# Proves the package's claims from another project, with no saved searches, as an importer that
# relies on them would. Run it from the package's folder. It takes a few minutes.
. slow/helpers

stet new "$work/app" tool empty > /dev/null
cd "$work/app"
stet add "$package" tv/callchain
sed 's|^import callchain|import tv/callchain|' "$package/test/every_operation.stet" > src/main.stet
stet prove deps --fresh

# A claim of the importer's own that's about a Kernel makes its release prove many of them again.
cat >> src/main.stet <<'STET'

pub fn press(edit kernel: Kernel, thread: callchain.ThreadId, object: callchain.ObjectId) -> Bool {
  claim if succeeds { result }

  first = kernel.send(thread, object, 0, "")
  first < kernel.send(thread, object, 0, "")
}
STET
rm -rf proofs
stet release --fresh
