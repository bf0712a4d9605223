#!/bin/sh
# A program that makes every call is released. The package's own proofs don't show that it will be.
. test/setup.sh

new_importer app tool
every_call >src/calls.stet
cat >src/main.stet <<'END'
must only panic explicitly
must terminate

import ./calls

fn main() { Console.print("{calls.are_all_tracked()}") }
END
stet release
test "$(out/main)" = true

# A guard that's left to the prover of claims is proved for some importers, and not for others.
stet release -v >"$work/report" 2>&1
if grep "that claims prove can't fail" "$work/report"; then
  echo "A guard in the generic code needs a long proof. See the top of beliefs.stet."
  exit 1
fi
