#!/bin/sh
# An importer's release proves the generic code's guards again, for its own type of state and its
# own closures, and the package's own proofs don't show that it will succeed. So this releases a
# program and a library that make every call, with each kind of type that a state can have.
set -eu

package=$PWD
work=$(mktemp -d)
trap 'rm -rf "$work"' EXIT

cat >"$work/calls.stet" <<'END'
import sensors/beliefs { Change, Settings, Tracker }

type Room = empty | occupied
type Fault = clear | code(Int) | both(Fault, Fault)
type Floor = Int where 0 <= it < 3
data Place { name: Text, floor: Floor }
type Badge { number: u8? }

Badge is Shown {
  fn text(self) -> Text { if @number is some(number) { "{number}" } else { "visitor" } }
}

// Each of Tracker's public methods has to be called here.
fn is_tracked<State: Key + Copy + Owned + Shown>(first: State, second: State) -> Bool {
  var tracker = Tracker<State>.new(
    [(first, 1.0), (second, 0.0)],
    [Change { from: first, to: second, chance: 0.5 }],
    Settings { allowed_lateness: 5, sway_limit: 10.0 },
  )

  var asked = List<State>()
  _ = tracker.observe(2, state => if state == second { 1.0 } else { 0.0 })
  _ = tracker.observe(1, state => {
    asked.push(state)
    1.0
  })

  tracker.advance_to(3)
  ahead = tracker.forecast(9)
  asked.size == 2
    and ahead.state == second
    and tracker.current().state == second
    and tracker.revised(0)?.state == second
    and tracker.revised_at(0)?.state == first
    and tracker.settings.counts_time
    and tracker.expected_ticks().has(first)
}

pub fn are_all_tracked() -> Bool {
  is_tracked<Text>("off", "on")
    and is_tracked<Int>(0, 1)
    and is_tracked<u8>(0, 1)
    and is_tracked<Floor>(0, 1)
    and is_tracked<Room>(:empty, :occupied)
    and is_tracked<Fault>(:clear, :both(:code(1), :code(2)))
    and is_tracked<(Bool, Char)>((false, 'a'), (true, 'a'))
    and is_tracked<List<Int>>([], [1])
    and is_tracked(Place { name: "hall", floor: 0 }, Place { name: "hall", floor: 1 })
    and is_tracked(Badge { number: none }, Badge { number: 1 })
}
END

cd "$work"
stet new app tool empty
cd app
stet add "$package" sensors/beliefs
cp "$work/calls.stet" src/
cat >src/main.stet <<'END'
must only panic explicitly
must terminate

import ./calls

fn main() { Console.print("{calls.are_all_tracked()}") }
END
stet release
test "$(out/main)" = true

# A guard that's left to the prover of claims is proved for some importers, and not for others.
stet release -v >"$work/report" 2>&1
if grep "that claims prove can't fail" "$work/report"; then
  echo "A guard in the generic code needs a long proof. Give it a short claim or a type instead."
  exit 1
fi

cd "$work"
stet new watch package empty
cd watch
stet add "$package" sensors/beliefs
cp "$work/calls.stet" .
cat >watch.stet <<'END'
pub module

import ./calls

export fn works() -> Bool { calls.are_all_tracked() catch _ { false } }
END
stet release
stet release watch.stet --lib python -o dist/python
