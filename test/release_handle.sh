#!/bin/sh
# A library that keeps a tracker in a handle, and takes its states from the host, is released.
set -eu

package=$PWD
work=$(mktemp -d)
trap 'rm -rf "$work"' EXIT

cd "$work"
stet new watch package empty
cd watch
stet add "$package" sensors/beliefs
cat >watch.stet <<'END'
pub module

import sensors/beliefs { ModelError, Refusal, Tracker }

pub type Watch { tracker: Tracker<Text> }

export fn Watch.new(names: [Text]) -> Watch fails ModelError {
  Watch { tracker: Tracker<Text>.new(names.map(name => (copy name, 1.0)), []) }
}

export fn Watch.see(edit self, tick: Int, name: Str) -> Bool fails Refusal {
  @tracker.observe(tick, state => if state == name { 1.0 } else { 0.1 }) == :accepted
}

export fn Watch.ahead(edit self, tick: Int) -> Text? fails Refusal { @tracker.forecast(tick).state }
END
for host in c js wasm; do
  stet release watch.stet --lib $host -o dist/$host
done
