#!/bin/sh
# Libraries that import the package are released, for Stet and for other languages.
. test/setup.sh

# This one makes every call.
new_importer survey package
every_call >calls.stet
cat >survey.stet <<'END'
pub module

import ./calls

export fn works() -> Bool { calls.are_all_tracked() catch _ { false } }
END
stet release
stet release survey.stet --lib python -o dist/python

# This one keeps a tracker in a handle, and takes its states from the host.
new_importer watch package
cat >watch.stet <<'END'
pub module

import sensors/beliefs { ModelError, Refusal, Tracker }

pub type Watch { tracker: Tracker<Text> }

export fn Watch.new(names: [Text]) -> Watch fails ModelError {
  Watch { tracker: Tracker<Text>.new(names.map(name => (copy name, 1.0)), []) }
}

export fn Watch.see(edit self, tick: Int, name: Str) -> Bool fails Refusal {
  @tracker.observe(tick, state => if state == name { 1.0 } else { 0.1 }) == :accepted
}

export fn Watch.ahead(edit self, tick: Int) -> Text? fails Refusal { @tracker.forecast(tick).state }
END
for host in c js wasm; do
  stet release watch.stet --lib $host -o dist/$host
done
