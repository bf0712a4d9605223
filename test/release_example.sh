#!/bin/sh
# A new program that holds only README.md's example is released, and prints what its comments say.
set -eu

package=$PWD
work=$(mktemp -d)
trap 'rm -rf "$work"' EXIT

stet new "$work/app" tool empty
cd "$work/app"
stet add "$package" sensors/beliefs
awk '/^```$/ { exit } inside; /^```stet$/ { inside = 1 }' "$package/README.md" >src/main.stet
stet release

sed -n 's|.*Console.print.*  // \([^,]*\).*|\1|p' src/main.stet >"$work/expected"
out/main >"$work/printed"
diff "$work/expected" "$work/printed"
