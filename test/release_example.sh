#!/bin/sh
# A new program that holds only README.md's example is released, and prints what its comments say.
. test/setup.sh

new_importer app tool
awk '/^```$/ { exit } inside; /^```stet$/ { inside = 1 }' "$package/README.md" >src/main.stet
stet release

sed -n 's|.*Console.print.*  // \([^,]*\).*|\1|p' src/main.stet >"$work/expected"
out/main >"$work/printed"
diff "$work/expected" "$work/printed"
