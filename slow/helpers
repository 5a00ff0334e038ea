# What the scripts in this folder share. Each reads this with `.`, from the package's folder.
set -eu

package=$PWD
work=$(mktemp -d)
trap 'rm -rf "$work"' EXIT

# Prints README.md's first block of code in this language.
first_block() {
  awk -v fence="\`\`\`$1" 'is_open && /^```/ { exit } is_open { print } $0 == fence { is_open = 1 }' \
    "$package/README.md"
}

# Releases $work/NAME.stet from a new project, with no saved searches, and checks that it prints the
# second argument.
release() (
  echo "Releasing $1"
  stet new "$work/$1" tool empty > /dev/null
  cd "$work/$1"
  stet add "$package" tv/callchain
  cp "$work/$1.stet" src/main.stet
  stet release --fresh
  out/main > "$work/$1.printed"
  printf '%s\n' "$2" | diff - "$work/$1.printed"
)
