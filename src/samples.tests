// Short ways for tests to write names and records.
import time { Date }
import ./names { Name }
import ./survey { Finding, Record }

pub fn name(typed: Str) -> Name { Name.parse(typed) else panic("a sample's name isn't blank") }

pub fn record(section: Str, finding: Finding, note: Str = "") -> Record {
  Record { section: name(section), finding, note, date: none }
}

pub fn january(day: Int) -> Date { Date.of(2027, 1, day) else panic("a sample's day is real") }

// A record from a visit on that day of January 2027.
pub fn dated(day: Int, section: Str, finding: Finding, note: Str = "") -> Record {
  Record { ..record(section, finding, note), date: january(day) }
}
