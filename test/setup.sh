# What the release scripts share. They read it in, and it has no #! line so that it isn't run too.
set -eu

package=$PWD
work=$(mktemp -d)
trap 'rm -rf "$work"' EXIT

# new_importer NAME KIND makes an empty tool or package that has added this one, and goes into it.
new_importer() {
  cd "$work"
  stet new "$1" "$2" empty
  cd "$1"
  stet add "$package" sensors/beliefs
}

# Prints a module that makes every call, with each kind of type that a state can have.
every_call() {
  cat <<'END'
import sensors/beliefs { Change, Settings, Tracker }

type Room = empty | occupied
type Fault = clear | code(Int) | both(Fault, Fault)
type Floor = Int where 0 <= it < 3
data Place { name: Text, floor: Floor }
type Badge { number: u8? }

Badge is Shown {
  fn text(self) -> Text { if @number is some(number) { "{number}" } else { "visitor" } }
}

// Each of Tracker's public methods has to be called here.
fn is_tracked<State: Key + Copy + Owned + Shown>(first: State, second: State) -> Bool {
  var tracker = Tracker<State>.new(
    [(first, 1.0), (second, 0.0)],
    [Change { from: first, to: second, chance: 0.5 }],
    Settings { allowed_lateness: 5, sway_limit: 10.0 },
  )

  var asked = List<State>()
  _ = tracker.observe(2, state => if state == second { 1.0 } else { 0.0 })
  _ = tracker.observe(1, state => {
    asked.push(state)
    1.0
  })

  tracker.advance_to(3)
  ahead = tracker.forecast(9)
  asked.size == 2
    and ahead.state == second
    and tracker.current().state == second
    and tracker.revised(0)?.state == second
    and tracker.revised_at(0)?.state == first
    and tracker.settings.counts_time
    and tracker.expected_ticks().has(first)
}

pub fn are_all_tracked() -> Bool {
  is_tracked<Text>("off", "on")
    and is_tracked<Int>(0, 1)
    and is_tracked<u8>(0, 1)
    and is_tracked<Floor>(0, 1)
    and is_tracked<Room>(:empty, :occupied)
    and is_tracked<Fault>(:clear, :both(:code(1), :code(2)))
    and is_tracked<(Bool, Char)>((false, 'a'), (true, 'a'))
    and is_tracked<List<Int>>([], [1])
    and is_tracked(Place { name: "hall", floor: 0 }, Place { name: "hall", floor: 1 })
    and is_tracked(Badge { number: none }, Badge { number: 1 })
}
END
}
