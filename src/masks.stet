// Sets of cores, each kept in one machine word.

pub const max_cores = 64

// Core n is bit n.
pub type Mask = u64
pub type Core = Int where 0 <= it < max_cores
pub type CoreCount = Int where 1 <= it <= max_cores

pub inline fn only(core: Core) -> Mask { u64(1) << core }

pub inline fn has(mask: Mask, core: Core) -> Bool { (mask >> core) & 1 == 1 }

// Returns all the cores of a machine that has this many.
pub fn first(count: CoreCount) -> Mask {
  claim every core in 0..64 { has(result, core) == (core < count) } by bits

  u64.max_value() >> (max_cores - count)
}

pub inline fn are_apart(a: Mask, b: Mask) -> Bool { a & b == 0 }

pub inline fn is_within(part: Mask, whole: Mask) -> Bool { part & ~whole == 0 }

// The word-wide tests mean what they say, core by core.
pub proof fn tests_agree_with_each_core(a: Mask, b: Mask) {
  claim are_apart(a, b) == every core in 0..64 { not (has(a, core) and has(b, core)) } by bits
  claim is_within(a, b) == every core in 0..64 { not has(a, core) or has(b, core) } by bits
}

// Visits the cores from the lowest to the highest.
pub inline fn each_core(mask: Mask, visit: fn(Core)) {
  var rest = mask
  spec var visited = 0
  while rest != 0 {
    invariant visited + rest.count_ones() == mask.count_ones()

    spec visited += 1
    visit(rest.trailing_zeros())
    rest &= rest - 1  // This clears the lowest bit that's set.
  }
}
