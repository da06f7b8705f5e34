// The size of the group of offices, and the thresholds that follow from it.

pub const min_offices = 4

// An office's position in the group. It also names the report that the office files.
pub type OfficeId = Size

pub data Group { size: Size } where size >= min_offices

// How many offices may be faulty.
pub fn Group.max_faulty(self) -> Size {
  // It's under a third, which agreement needs, and at least one in four, which the spec asks.
  claim 3 * result < @size and result >= @size / 4

  (@size - 1) / 3
}

// The most offices that it's safe to wait for, since the faulty ones may never speak.
pub fn Group.quorum(self) -> Size {
  // The honest offices are enough by themselves.
  claim 3 <= result <= @size - @max_faulty()

  // Any two quorums share an honest office.
  claim 2 * result - @size > @max_faulty()

  @size - @max_faulty()
}

test "the thresholds for small groups" {
  for (size, max_faulty, quorum) in [(4, 1, 3), (5, 1, 4), (6, 1, 5), (7, 2, 5), (10, 3, 7)] {
    group = Group { size }
    expect group.max_faulty() == max_faulty and group.quorum() == quorum
  }
}
