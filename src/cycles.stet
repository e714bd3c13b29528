// How a sequence repeats, and how its buckets do under modulo.
part proofs/cycles

import ./reduce { BucketCount, hash_space }
import ./samples { SampleSize, sequence_hashes }

// The hashes 0, step, 2 * step and so on are back at 0 after `period` of them, which is a lap. Each
// lap visits every multiple of `gap` once, in the same order. The sequence is some whole `laps`,
// and then the first `extra` hashes of another.
pub type Cycle {
  pub readonly size: SampleSize,
  pub readonly step: u32,
  pub readonly period: Int,
  pub readonly gap: Int,
  pub readonly laps: Int,
  pub readonly extra: Int,
} where 1 <= gap <= hash_space, 0 <= extra < period <= hash_space, laps >= 0
  claim @period == period_of(@step, hash_space), @period * @gap == hash_space, @step % @gap == 0
  claim @size == @laps * @period + @extra

pub fn Cycle.of_sequence(size: SampleSize, step: u32) -> Cycle {
  claim result.size == size, result.step == step

  period = period_of(step, hash_space)
  Cycle { size, step, period, gap: hash_space / period, laps: size / period, extra: size % period }
}

pub spec fn Cycle.hashes(self) -> [u32] { sequence_hashes(@size, @step) }

// How many hashes come before the first repeat.
pub fn Cycle.distinct(self) -> Int { min(@size, @period) }

// How many steps from 0 it takes to reach a multiple of the modulus.
pub fn period_of(step: Size, modulus: BucketCount) -> Int { modulus / modulus.gcd(step) }

// Two multiples of a step have the same remainder just if they're whole periods apart.
pub proof fn repeats_each_period(step: Size, modulus: BucketCount, a: Int, b: Int) {
  spec period = period_of(step, modulus)

  require a >= 0, b >= 0

  claim period >= 1 and (a * step % modulus == b * step % modulus) == (a % period == b % period)

  common = modulus.gcd(step)
  (i, j) = (min(a % period, b % period), max(a % period, b % period))
  whole_periods_are_dropped(step, modulus, period, step / common, a)
  whole_periods_are_dropped(step, modulus, period, step / common, b)
  if step > 0 and i < j and i * step % modulus == j * step % modulus {
    no_shorter_period(step, modulus, j - i, j * step / modulus - i * step / modulus)
  }
}
