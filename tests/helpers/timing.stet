// What the scripts that audit large inputs have in common.

data WrongReport { shape: Text }

// Whether the script's argument is 10, which asks for inputs about ten times as large.
pub fn wants_larger() -> Bool { Env.args() is [size] and size.to_int() == 10 }

// Runs one audit and prints its time. It fails if the audit's report isn't right.
pub fn timed<E>(shape: Str, is_right: fn() -> Bool fails E) fails WrongReport | E {
  start = Clock.monotonic()
  if not is_right() { fail WrongReport { shape } }
  Console.print("{shape}: {(Clock.monotonic() - start).ms()} ms")
}
