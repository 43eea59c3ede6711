// Tries the built `power_of_two` on every F32 that a rate's exponent can be. With the proof that
// exponents are close, in src/rates.stet, that puts every rate within 0.002% of its formula's.
import cores
import /src/rates

const batch = 1 << 20

// Counts the misses among the numbers with these bits, and their negatives.
simd fn misses_from(first: u32) -> Int {
  var misses = 0
  for offset in 0..batch {
    x = F32.from_bits(first +% u32(offset))
    exact = F64(x).exp2()
    is_close = ((F64(rates.power_of_two(x)) - exact).abs() <= 0.000_003 * exact)
      & ((F64(rates.power_of_two(-x)) * exact - 1.0).abs() <= 0.000_003)
    misses += Int(not is_close)
  }

  misses
}

fn main() -> u8 {
  firsts = List.filled_by(Int(F32(64).bits()) / batch + 1, index => u32(index * batch))
  misses = cores.map(firsts, first => misses_from(first)).sum()
  Console.print("{misses} of {2 * firsts.size * batch} powers are over 3 parts in a million out")
  if misses == 0 { 0 } else { 1 }
}
