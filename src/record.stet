// The levels that a bulletin leaves in force, as they're saved for later months and other programs.
import json { Json }
import time { YearMonth }

// The levels that rainfall can have, and the two that say there were too few figures to tell.
pub table Rating | severity: Int {
  emergency      | 3
  warning        | 2
  watch          | 1
  normal         | 0
  unconfirmed    | 0
  unknown        | 0
}

pub data Entry { level: Rating, since: YearMonth }

pub data Record { month: YearMonth, districts: Map<Text, Entry> }

pub Record is Json { is_saved = true }

pub fn Record.encode(self) -> Text { json.pretty(json.encode(self)) + "\n" }
