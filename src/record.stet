// The levels that a bulletin leaves in force, as they're saved for later months and other programs.
import json { Json }
import time { YearMonth }
import ./invalid { Invalid, explain }
import ./level { Level }
import ./names { check_names }

pub data Entry { level: Level, since: YearMonth }

pub data Record { month: YearMonth, districts: Map<Text, Entry> }

pub Record is Json { is_saved = true }

pub fn Record.encode(self) -> Text {
  claim json.means(result, self)

  json.pretty(json.encode(self)) + "\n"
}

pub spec fn Record.has_no_later_since(self) -> Bool {
  every _, entry in @districts { entry.since <= @month }
}

const in_the_record = "in the record, "

pub fn Record.parse(source: [u8]) -> Record {
  claim if succeeds {
    json.decode_strict<Record>(source) returns file
      and result == file
      and result.has_no_later_since()
  }

  record = json.decode_strict<Record>(source) catch e {
    fail explain(e, "the record", in_the_record)
  }

  check_names(record.districts.keys()) catch e { fail malformed(e.reason) }
  for name, entry in record.districts {
    if entry.since > record.month {
      fail malformed("districts.{name}.since is {entry.since}, after its month, {record.month}")
    }
  }

  record
}

fn malformed(reason: Str) -> Invalid { Invalid { reason: "{in_the_record}{reason}" } }
