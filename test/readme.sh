#!/bin/sh
# Adds the package to a new project, as README.md says to, and runs the example there as it's shown.
set -eu

package=$PWD
folder=$(mktemp -d)
trap 'rm -rf "$folder"' EXIT

stet new "$folder/example" tool empty
cd "$folder/example"
stet add "$package" local/dragdrop
sed -n '/^```stet$/,/^```$/p' "$package/README.md" | grep -v '^```' > src/main.stet
test "$(stet run src/main.stet)" = "0 to do, 1 done"
