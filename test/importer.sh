#!/bin/sh
# A program that imports the package compiles its inline functions as its own, and is warned of each
# loop and guard in them that isn't proved. That depends on the program, so this checks what
# README.md says with two of them.
set -eu

package=$PWD
program=$(mktemp -d)
trap 'rm -rf "$program"' EXIT
cd "$program"
stet new . tool empty > /dev/null
stet add "$package" gc/watermarks > /dev/null

# Checks the program on standard input, whose warnings about the package have to be just $1.
expect_warnings() {
  cat > src/main.stet
  stet check -v > report.txt 2>&1 || { cat report.txt; exit 1; }

  # The program's own calls may break a contract, so this shows that warnings are being listed.
  grep -q '^src/main.stet:.*warning' report.txt
  found=$(sed -n 's|^deps/[^/]*/\([^:]*\):.*warning: \([^.]*\).*|\1: \2|p' report.txt)
  if [ "$found" != "$1" ]; then echo "warnings about the package: ${found:-none}"; exit 1; fi
}

# This one calls each inline function with unknown arguments.
expect_warnings '' <<'END'
import gc/watermarks { Runtime, Value }

fn main() {
  var runtime = Runtime.new(), values = List<Value>()
  for argument in Env.args() {
    size = Size.of(argument.to_int() else 0) else 0
    values.push(runtime.global())
    call(edit runtime, argument.size, size, values)
  }
}

fn call(edit runtime: Runtime, choice: Int, size: Size, values: [Value]) {
  value = values.last() else :nil
  match choice {
    0 => runtime.push_frame(size, values)
    1 => runtime.pop_frame()
    2 => runtime.set_global(runtime.slot(size))
    3 => runtime.set_slot(size, value)
    4 => _ = runtime.allocate(size, values)
    5 => _ = runtime.spawn(size, values, fields: size)
    6 => if value is :object(generator) { runtime.resume(generator) }
    7 => runtime.pause()
    else => runtime.collect_if_due()
  }
}
END

# This one allocates objects of a known size in a loop.
expect_warnings 'core/spaces.stet: unproved: This value may not satisfy its `where` clause' <<'END'
import gc/watermarks { Runtime }

data Tally { young: Int = 0, full: Int = 0, scanned: Int = 0, skipped: Int = 0, sum: Int = 0 }

fn poll(edit runtime: Runtime, edit tally: Tally) {
  stats = runtime.collect_if_due() else return
  tally.scanned += stats.frames_scanned
}

fn work(depth: Int, rounds: Int) -> Tally {
  var runtime = Runtime.new(), tally = Tally {}
  for _ in 0..rounds {
    for level in 0..depth {
      _ = runtime.allocate(1, [:number(level)])
      poll(edit runtime, edit tally)
    }
  }

  tally
}

fn main() { Console.print("{work(1000, 10).scanned}") }
END
