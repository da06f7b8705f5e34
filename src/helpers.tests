import ./coin { Coin }
import ./group { Group }
import ./message { Millimeters, Report }

pub const four = Group { size: 4 }
pub const test_coin = Coin { seed: 1 }

pub const dry = Report { figures: [12.5] }
pub const wet = Report { figures: [80.0] }

// A different report for each office.
pub fn report_of(office: Int) -> Report { Report { figures: [Millimeters.units(office)] } }

pub fn forgery_of(office: Int) -> Report { report_of(1000 + office) }
