// The ways that a length gets mistyped. `chance` is roughly how likely a blunder is to turn the
// right number into one particular wrong one in that way.
pub table Slip   | chance: F64 {
  swapped_digits | 0.1
  missing_digit  | 0.025
  wrong_digit    | 0.008
  extra_digit    | 0.001
}

// Returns each number that could have been meant, once, with the likeliest slip that explains it.
pub fn meanings(typed: Int) -> Map<Int, Slip> {
  require 1 <= typed <= 1_000_000

  digits = "{typed}"
  var found = Map<Int, Slip>()
  for i in 0..=digits.size {
    (head, tail) = (digits[..i], digits[i..])
    for digit in 0..10 { note(edit found, "{head}{digit}{tail}", :missing_digit) }
    if tail.is_empty() { continue }

    note(edit found, "{head}{tail[1..]}", :extra_digit)
    for digit in 0..10 { note(edit found, "{head}{digit}{tail[1..]}", :wrong_digit) }
    if tail.size >= 2 {
      note(edit found, "{head}{tail[1..2]}{tail[..1]}{tail[2..]}", :swapped_digits)
    }
  }

  _ = found.swap_remove(typed)
  found
}

fn note(edit found: Map<Int, Slip>, digits: Str, slip: Slip) {
  if digits.starts_with("0") { return }

  meant = digits.to_int() else return
  if found.get(meant) is some(known) and known.chance >= slip.chance { return }
  found[meant] = slip
}

expect meanings(4230).get(4320) == :swapped_digits
expect meanings(432).get(4325) == :missing_digit
expect meanings(4820).get(4320) == :wrong_digit
expect meanings(43320).get(4320) == :extra_digit
expect not meanings(4320).has(4320) and not meanings(4320).has(4411) and not meanings(7).has(0)
