// Inputs that the tests of several modules share.
import sim

pub type SmallCount = Int where 1 <= it <= 40

// As likely to have a few bits as many, if the limit has `bits` of them.
pub fn any_up_to(limit: Int, bits: Int = 33) -> Int {
  1 + Sim.below(max(1, limit >> Sim.below(bits)))
}
