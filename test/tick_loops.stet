// Checks that a prepared counter's tick has no loop but those below, and no recursion. So its whole
// work has a bound, whatever the digits. This reads the built code and doesn't run it, so it finds
// a walk however seldom that runs, and even one that's inside `==` or one of Stet's own functions.
import exec { any_argument }

// Add a loop here only if its passes don't depend on the places, and put its bound in README.md.
// Before you change a loop that's here, time the benchmarks' old and new builds in turn. Its shape
// can cost a tick a tenth of its time, which is too little for a test to see.
const bounded_loops: List<Text> = [
  `for exponent in 0..amount.bit_width() {`,               // An amount has at most 63 bits.
  `for at, each in writes { @slots[@size + at] = each }`,  // An update has at most 4 writes.
  `for level in 0..top {`,                                 // There are 6 levels of summaries.
]

// One of these stops the program. The other clears an amount's record, whose size is fixed.
fn is_bounded_call(caller: Str, callee: Str) -> Bool {
  callee == "runtime.stack_overflow"
    or (callee == "runtime.fill_bytes" and caller.ends_with("_amount"))
}

// Adds the text of each loop that the last function in `path` can reach, by its file and line.
fn find_loops(path: [Text], edit loops: Map<Text, Text>) {
  max_depth 100

  function = without_module(path[path.size - 1])
  listing = exec.output("stet asm {any_argument(function)} tmp/tick_loops_caller -v") catch _ {
    panic("expected only calls of the package's own functions, but found {path}")
  }

  var callees = Set<Text>()
  for line in listing.lines() {
    // A loop's heading is its file and line, and then its text.
    if line.trim().cut_text("  ") is (source, some(text)) and is_file_and_line(source) {
      if not source.starts_with("ticks.stet:") { loops[source] = text }
    } else if callee_in(line) is some(callee) and not is_bounded_call(function, callee) {
      callees.add(callee)
    }
  }

  for callee in callees {
    if path.has(callee) { panic("expected no recursion, but {path} calls {callee}") }
    find_loops(path + [callee], edit loops)
  }
}

// `stet asm` prints a name after its module's. It doesn't take that form for a method, or for a
// function in one of the parts of counters.stet.
fn without_module(name: Str) -> Str {
  (owner, some(rest)) = name.cut('.') else return name
  if rest.has('.') or owner == "counters" { rest } else { name }
}

fn is_file_and_line(text: Str) -> Bool {
  text.cut_text(".stet:") is (file, some(number))
    and not file.has(' ')
    and number.to_int() is not none
}

// Returns the function that an instruction calls or jumps to, if any.
fn callee_in(line: Str) -> Str? {
  words = line.words().filter(word => not word.ends_with(":"))
  [operation, target, ..] = words else return none
  is_call = ["call", "bl", "blr"].has(operation)
  is_jump = operation.starts_with("j") or operation == "b"
  if is_call or (is_jump and target.has('.')) { target } else { none }
}

fn main() {
  _ = exec.output("stet build callers/ticks.stet -o tmp/tick_loops_caller")
  var loops = Map<Text, Text>()
  find_loops(["run_tick"], edit loops)
  if loops.values().sorted() != bounded_loops.sorted() {
    for source, text in loops { Log.line("a tick can reach {source}: {text}") }
    panic("expected just the loops that are known to be bounded, once each")
  }
}
