// The levels that a district can have. A bulletin prints their names, and a record saves them.

// Four levels of rainfall, and two that say there were too few figures to tell.
pub table Level | severity: Int {
  emergency     | 3
  warning       | 2
  watch         | 1
  normal        | 0
  unconfirmed   | 0
  unknown       | 0
}

// A level that figures really showed.
pub type MeasuredLevel = Level where it is not :unconfirmed | :unknown

pub type DryLevel = Level where it.is_dry()

pub fn Level.is_dry(self) -> Bool {
  claim result == (self is :emergency | :warning | :watch)

  @severity > 0
}

pub fn Level.is_milder_than(self, other: Level) -> Bool {
  claim result == match other {
    :emergency => self != :emergency
    :warning => self is not :emergency | :warning
    :watch => not @is_dry()
    :normal | :unconfirmed | :unknown => false
  }

  @severity < other.severity
}
