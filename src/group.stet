// Some of the roster's turbines, by their positions in it.
//
// Each turbine takes one bit, since every line of output that's waiting holds its absent turbines.
pub type Group { bits: List<u8> }

// In bytes, for any group of such a roster.
pub fn memory(turbine_count: Size) -> Size { (turbine_count + 7) / 8 }

// Whether this is a group of a roster with so many turbines.
pub spec fn Group.fits(self, turbine_count: Int) -> Bool {
  @bits.size == (turbine_count + 7) / 8 and every at: Int {
    if @has(at) { 0 <= at < turbine_count }
  }
}

pub fn Group.empty(turbine_count: Size) -> Group {
  claim every at: Int { not result.has(at) }
  claim result.fits(turbine_count)

  Group { bits: List.filled(memory(turbine_count), u8(0)) }
}

pub fn Group.has(self, at: Int) -> Bool {
  at >= 0 and @bits.get(at / 8) is some(byte) and has_bit(byte, at % 8)
}

// The same, for a proof's position, which has no limit.
pub spec fn Group.includes(self, at: Int) -> Bool { 0 <= at <= Int.max_value() and @has(at) }

fn has_bit(byte: u8, bit: Int) -> Bool { ((byte >> bit) & 1) == 1 }

pub fn Group.add(edit self, at: Size) {
  claim every other: Int { @has(other) == (other == at or (old self).has(other)) }
  claim @bits.size == old @bits.size

  @bits[at / 8] |= u8(1) << (at % 8)
}

// Groups with the same turbines are one group, however they were put together.
pub proof fn same_turbines_are_one_group(a: Group, b: Group, turbine_count: Size) {
  require a.fits(turbine_count), b.fits(turbine_count)
  require every at in 0..turbine_count { a.has(at) == b.has(at) }
  claim a == b

  prove every i in 0..a.bits.size { a.bits[i] == b.bits[i] } by {
    prove every bit in 0..8 { has_bit(a.bits[i], bit) == has_bit(b.bits[i], bit) }
  }
}
