// Generated lists of steps are short and even-handed. These runs against the model are long, and
// lean toward deep stacks and old generators.
//
// To add a run, add a test that describes it. To cover a new call, add its `Step` to a theme, or
// add a theme.

import random
import watermarks { Options, TenureAge }
import ./agreement { Pair, Source, Step, Target }

data Run {
  // Each test has its own series, so that no two draw the same steps.
  series: Int,
  steps: Int,
  // Each of these gets a chance at a step, in order. If none takes it, it's an ordinary one.
  themes: List<Theme> = [],
  // A paced run leaves young collections to `collect_if_due`. They're rarer then, so generators are
  // resumed, nested and finished between two of them.
  is_paced: Bool = false,
  tenure_ages: [TenureAge; 3] = [1, 2, 3],
}

// Of every ten steps about exceptions, the number says how many add a handler.
type Theme = forgetting | exceptions(Int) | places

test "long runs agree with scanning every frame" {
  set_time_limit(120s)
  verify(each(0..120), Run { series: 0, steps: 2000 })
}

test "long runs agree on when a collection is due" {
  set_time_limit(120s)
  verify(each(0..60), Run { series: 1, steps: 2000, is_paced: true })
}

// Handlers are rare in some runs, and crowded in others.
test "long runs with exceptions agree" {
  set_time_limit(120s)
  seed = each(0..120)
  themes: List<Theme> = [:exceptions(2 + seed % 7)]
  verify(seed, Run { series: 2, steps: 1500, themes, is_paced: seed >= 60 })
}

// Half the runs have no handlers, which would evict their guests.
test "long runs with callers' slots agree" {
  set_time_limit(120s)
  seed = each(0..120)
  themes: List<Theme> = if seed % 8 < 4 { [:places] } else { [:places, :exceptions(4)] }
  verify(seed, Run { series: 3, steps: 1500, themes, is_paced: seed >= 60 })
}

// Forgetting keeps notes from one call to the next, which every collection has to keep true.
test "long runs that often forget the watermarks agree" {
  set_time_limit(120s)
  verify(each(0..60), Run { series: 4, steps: 1000, themes: [:forgetting], tenure_ages: [1, 2, 8] })
}

// Any sixty seeds in a row give every combination of the options.
fn verify(seed: Size, run: Run) {
  var rng = random.new(1000 * run.series + seed)
  var pair = Pair.new(Options {
    segment_words: [1, 5, 16, 4096][seed % 4],
    tenure_age: run.tenure_ages[seed % 3],
    nursery_words: [1, 10, 40, 150, 600][seed % 5],
  })

  for _ in 0..run.steps {
    step = next_step(edit rng, run.themes)
    if run.is_paced and step is :collect_young { pair.compare_contents() } else { pair.step(step) }
    if run.is_paced { pair.step(:collect_if_due) }
  }
}

fn next_step(edit rng: random.Rng, themes: [Theme]) -> Step {
  for theme in themes {
    drawn = match theme {
      :forgetting => forgetting_step(edit rng)
      :exceptions(handler_odds) => exception_step(edit rng, handler_odds)
      :places => place_step(edit rng)
    }

    if drawn is some(step) { return step }
  }

  ordinary_step(edit rng)
}

fn ordinary_step(edit rng: random.Rng) -> Step {
  a = u8(rng.below(256))
  b = u8(rng.below(256))
  target: Target = match rng.below(10) {
    0..=5 => :slot(b)
    6..=8 => :field(b, a)
    else => :global
  }

  match rng.below(100) {
    0..=23 => :push(a, b)
    24..=33 => :pop
    34..=36 => :unwind(if a < 16 { b } else { b % 6 })
    37..=52 => :put(:new_object(a), target)
    53..=58 => :put(:new_generator(a, b), target)
    59..=63 => :put(:existing(a), target)
    64..=66 => :put(:number((Int(a) - 128) * (1 << rng.below(56))), target)
    67..=76 => :resume(a)
    77..=84 => :pause
    85..=97 => :collect_young
    98 => :forget_watermarks
    else => :collect_full
  }
}

// Takes three steps in ten.
fn forgetting_step(edit rng: random.Rng) -> Step? {
  a = u8(rng.below(256))
  match rng.below(20) {
    0..=1 => :forget_watermarks
    2..=3 => :put(:new_generator(a, a), :field(u8(rng.below(256)), a))
    4 => :cancel(a)
    5 => if a < 64 { :collect_full } else { :collect_young }
    else => none
  }
}

// Takes one step in four.
fn exception_step(edit rng: random.Rng, handler_odds: Int) -> Step? {
  if rng.below(4) > 0 { return none }
  a = u8(rng.below(256))
  if rng.below(10) < handler_odds {
    source: Source = match rng.below(6) {
      0..=2 => :new_object(a)
      3 => :new_generator(a, a)
      4 => :existing(a)
      else => :number(Int(a))
    }

    return :put(source, :new_handler)
  }

  match rng.below(10) {
    0..=1 => :remove_handler
    2..=4 => :throw
    5 => :cancel(a)
    6 => :resume(a)
    7 => :pause
    else => :backtrace(a)
  }
}

// Takes one step in four.
fn place_step(edit rng: random.Rng) -> Step? {
  if rng.below(4) > 0 { return none }
  a = u8(rng.below(256))
  target: Target = :frame_slot(u8(rng.below(256)), u8(rng.below(256)))
  match rng.below(12) {
    0..=2 => :resume(a)
    3..=4 => :read_frame(a)
    5..=6 => :put(:new_object(a), target)
    7 => :put(:new_generator(a, a), target)
    8..=9 => :put(:existing(a), target)
    10 => :put(:number(Int(a)), target)
    else => :put(:nil, target)
  }
}
