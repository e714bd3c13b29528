// Why a step's multiples repeat after a period, and no sooner.
part of cycles

proof fn whole_periods_are_dropped(step: Int, modulus: Int, period: Int, turns: Int, index: Int) {
  require step >= 0, modulus >= 1, period >= 1, index >= 0, period * step == turns * modulus
  claim index * step % modulus == index % period * step % modulus
}

// This is Euclid's argument: if some steps come back to 0, so do `modulus % steps` of them.
proof fn no_shorter_period(step: Size, modulus: BucketCount, steps: Int, turns: Int) {
  require step >= 1, steps >= 1, steps * step == turns * modulus
  decreases steps
  claim steps * modulus.gcd(step) >= modulus

  times = modulus / steps
  if modulus % steps == 0 {
    division_is_unique(step, times, turns, 0)
  } else {
    no_shorter_period(step, modulus, modulus % steps, step - times * turns)
  }
}
