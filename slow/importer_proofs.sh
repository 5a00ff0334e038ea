#!/bin/sh
# Proves all of the package's claims from another project, with no saved searches, as an importer
# that relies on them would. Run it from the package's folder. It takes a few minutes.
set -eu

package=$PWD
work=$(mktemp -d)
trap 'rm -rf "$work"' EXIT

stet new "$work/app" tool empty > /dev/null
cd "$work/app"
stet add "$package" tv/callchain
sed 's|^import callchain|import tv/callchain|' "$package/test/every_operation.stet" > src/main.stet
stet prove deps --fresh
