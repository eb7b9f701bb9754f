#!/bin/sh
# Follows the README as a new user would: adds the package to a fresh project by its command, and
# then runs and releases its example. `stet add` proves less readily than `stet prove` does, so
# nothing else shows that it passes.
set -eu

package=$PWD
scratch=$(mktemp -d)
trap 'rm -rf "$scratch"' EXIT

name=$(sed -n 's|.*`stet add PATH/TO/THIS/FOLDER \([^`]*\)`.*|\1|p' README.md)
stet new "$scratch/user" tool empty
cd "$scratch/user"
stet add "$package" "$name"

sed -n '/^```stet$/,/^```$/p' "$package/README.md" | sed '/^```/d' > src/main.stet
stet release
test "$(out/user | grep -c '^\[')" = 5
