// Runs a course's deadline experiment. The answers go to standard output, so that two builds can be
// compared, and the times go to standard error. With the argument `slowest`, it also reads the
// clock after each update, which takes longer than the update does.
import counters { Counter, Update }
import random

const third = 5_000_000

type Phase = fill | count_up | flip | scatter

// What the caller has read from one counter, and how long its updates took.
type Observer {
  is_timing: Bool,
  last: MonotonicTime,
  slowest: Duration = 0s,
  late: Int = 0,  // How many updates took over 10 us.
  checksum: Int = 0,
  until_sign: Int = 100,
}

inline fn Observer.observe(edit self, counter: Counter, update: Update) {
  for write in update.rewrites() { @checksum += write.place + 5 * write.before + write.after }

  @until_sign -= 1
  if @until_sign == 0 {
    @until_sign = 100
    @checksum += counter.sign()
  }

  if @is_timing { @lap() }
}

fn Observer.lap(edit self) {
  now = Clock.monotonic()
  @slowest = max(@slowest, now - @last)
  @late += Int(now - @last > 10us)
  @last = now
}

fn run_phase(edit counter: Counter, phase: Phase, width: Size, is_timing: Bool) {
  start = Clock.monotonic()
  var observer = Observer { is_timing, last: start }, rng = random.new(1)
  match phase {
    :fill => for exponent in 0..width {
      update = counter.add_power(exponent)
      observer.observe(counter, update)
    }
    :count_up => for _ in 0..third {
      update = counter.add_power(0)
      observer.observe(counter, update)
    }
    :flip => for turn in 0..third {
      update = if turn % 2 == 0 { counter.add_power(0) } else { counter.subtract_power(0) }
      observer.observe(counter, update)
    }
    :scatter => for _ in 0..third {
      exponent = rng.below(width)
      is_add = rng.below(4) > 0
      update = if is_add { counter.add_power(exponent) } else { counter.subtract_power(exponent) }
      observer.observe(counter, update)
    }
  }

  seconds = (Clock.monotonic() - start).float_seconds()
  mean = (seconds * 1e9 / F64(if phase is :fill { width } else { third })).to_fixed(1)
  Console.print("{width} {phase.name}: checksum {observer.checksum}")
  if is_timing {
    Log.line("{width} {phase}: slowest {observer.slowest.micros()} us, {observer.late} over 10 us")
  } else {
    Log.line("{width} {phase}: {mean} ns each")
  }
}

fn run_experiment(width: Size, is_timing: Bool) {
  var first = Counter.new(), second = Counter.new()
  for phase in Phase.all { run_phase(edit first, phase, width, is_timing) }
  for phase in [Phase.fill, :scatter, :flip, :count_up] {
    run_phase(edit second, phase, width, is_timing)
  }

  start = Clock.monotonic()
  binary = first.binary()
  printed = Clock.monotonic()
  is_equal = first == second
  compared = Clock.monotonic()
  ones = binary.bytes.count(bit => bit == '1')
  Console.print("{width}: {binary.size} bits, {ones} ones, equal is {is_equal}")
  Log.line("{width} binary: {printed - start}, compare: {compared - printed}")
}

fn main() {
  is_timing = Env.args() is [mode] and mode == "slowest"
  for width in [4096, 1_000_000, 16_000_000] { run_experiment(width, is_timing) }
}
