// Short ways for tests to write names and records.
import ./names { Name }
import ./survey { Finding, Record }

pub fn name(typed: Str) -> Name { Name.parse(typed) else panic("a sample's name isn't blank") }

pub fn record(section: Str, finding: Finding, note: Str = "") -> Record {
  Record { section: name(section), finding, note }
}
