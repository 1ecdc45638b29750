#!/bin/sh
# A program that imports the package compiles its inline functions as its own, and is warned of each
# loop and guard in them that isn't proved. This calls them all with unknown arguments, and expects
# no such warning.
set -eu

package=$PWD
program=$(mktemp -d)
trap 'rm -rf "$program"' EXIT
cd "$program"
stet new . tool empty > /dev/null
stet add "$package" gc/watermarks > /dev/null

cat > src/main.stet <<'END'
import gc/watermarks { Runtime, Value }

fn main() {
  var runtime = Runtime.new(), values = List<Value>()
  for argument in Env.args() {
    size = Size.of(argument.to_int() else 0) else 0
    values.push(runtime.global())
    call(edit runtime, argument.size, size, values)
  }
}

fn call(edit runtime: Runtime, choice: Int, size: Size, values: [Value]) {
  value = values.last() else :nil
  match choice {
    0 => runtime.push_frame(size, values)
    1 => runtime.pop_frame()
    2 => runtime.set_global(runtime.slot(size))
    3 => runtime.set_slot(size, value)
    4 => _ = runtime.allocate(size, values)
    5 => _ = runtime.spawn(size, values, fields: size)
    6 => if value is :object(generator) { runtime.resume(generator) }
    7 => runtime.pause()
    else => runtime.collect_if_due()
  }
}
END

stet check -v > report.txt 2>&1 || { cat report.txt; exit 1; }

# The program's own calls may break a `require`, so this shows that warnings are being listed.
grep -q '^src/main.stet:.*warning' report.txt
if grep '^deps/.*warning' report.txt; then exit 1; fi
