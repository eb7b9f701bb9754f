#!/bin/sh
# Follows the README as a new user would: adds the package to a fresh project by its command, and
# then runs and releases its example. `stet add` proves less readily than `stet prove` does, so
# nothing else shows that it passes. It takes about two minutes until its proofs are cached.
set -eu

package=$(cd "$(dirname "$0")/.." && pwd)
scratch=$(mktemp -d)
trap 'rm -rf "$scratch"' EXIT

name=$(sed -n 's|.*`stet add PATH/TO/THIS/FOLDER \([^`]*\)`.*|\1|p' "$package/README.md")
stet new "$scratch/user" tool empty
cd "$scratch/user"
stet add "$package" "$name"

sed -n '/^```stet$/,/^```$/p' "$package/README.md" | sed '/^```/d' > src/main.stet
stet run src/main.stet > blends.txt
test "$(grep -c '^\[' blends.txt)" = 5

stet release
out/main | cmp - blends.txt
