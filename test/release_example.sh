#!/bin/sh
# README.md's commands lead from an empty folder to its example, which prints what its comments say,
# both when it's run and when it's released.
. test/setup.sh

# code_block N prints README.md's Nth block of code.
code_block() {
  awk -v n="$1" '/^```/ { fences++; next } fences == 2 * n - 1' "$package/README.md"
}

mkdir "$work/app"
cd "$work/app"
eval "$(code_block 1 | sed 's|path/to/beliefs|"$package"|')"
code_block 2 >src/main.stet
sed -n 's|.*Console.print.*  // \([^,]*\).*|\1|p' src/main.stet >"$work/expected"
eval "$(code_block 3)" >"$work/printed"
diff "$work/expected" "$work/printed"

stet release
out/main >"$work/printed"
diff "$work/expected" "$work/printed"
