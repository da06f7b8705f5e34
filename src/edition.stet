// One month's edition of the bulletin, and the levels that it puts in force.
import time { YearMonth }
import ./district { Status }
import ./record { Entry, Rating, Record }
import ./subset { Subset }
import ./survey { Survey }

pub data Edition { month: YearMonth }

// The level that this month's figures give by themselves.
pub table own_level(status: Status) -> Rating {
  :measured(:emergency, _) => :emergency
  :measured(:warning, _)   => :warning
  :measured(:watch, _)     => :watch
  :measured(:normal, _)    => :normal
  :unconfirmed(_, _)       => :unconfirmed
  :unknown                 => :unknown
}

pub fn Edition.record(self, survey: Survey, subset: Subset) -> Record {
  var districts = Map<Text, Entry>()
  for district in survey.districts {
    level = own_level(district.status(survey.group(), subset))
    districts[district.name] = Entry { level, since: @month }
  }

  Record { month: @month, districts }
}
