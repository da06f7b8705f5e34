import ./coin { Coin }
import ./group { Group }
import ./message { Report }

pub const four = Group { size: 4 }
pub const test_coin = Coin { seed: 1 }

pub const dry = Report { figures: [12.5] }
pub const wet = Report { figures: [80.0] }
