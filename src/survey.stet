// Gathers the survey's records by section, and decides which group each section belongs in.
import time { Date }
import ./history { History }
import ./names { Name }

pub type Finding = satisfactory | defective | partly_seen | inaccessible | repaired

// The note is empty if the inspector left none. The date is that of the record's visit, and is none
// in a survey that has no visits.
pub data Record { section: Name, finding: Finding, note: Text, date: Date? }

pub data Visit { date: Date, inspector: Text }

pub data Survey { address: Text?, visits: List<Visit>, records: List<Record> }

// An empty list would make any flue clear without a look at it.
pub type Required = List<Name> where it.size > 0

pub data Section { name: Name, is_required: Bool, records: List<Record> }

pub type Group = defective | inaccessible | unrecorded | repaired | satisfactory

fn Section.has(self, finding: Finding) -> Bool { @records.any(record => record.finding == finding) }

// Whether the section has that problem, and no later visit has settled it.
pub fn Section.has_standing(self, problem: Finding) -> Bool {
  proved require problem is :defective | :partly_seen | :inaccessible
  claim result == any record in @records {
    record.finding == problem and history.stands(record, @records)
  }

  first = @records.first_where(record => record.finding == problem) else return false
  if first.date is none { return true }

  past = History.of(@records)
  @records.any(record => record.finding == problem and past.settled_on(record) is none)
}

// If nothing stands, the last look saw the whole section, since each blocked view then has a full
// look after it. `last_look_is_full` proves that, in proofs/nothing_stale.stet.
pub fn Section.last_look(self) -> Date? {
  @records.filter_map(record => if record.is_look() { record.date } else { none }).max()
}

// A repair isn't a look. A look is a full one if its visit has no blocked view of that section.
fn Record.is_look(self) -> Bool { @finding is :satisfactory | :defective }

// The worst finding that stands decides, so a sound record can't outweigh one.
pub fn Section.group(self) -> Group {
  claim (result == :defective) == any record in @records {
    record.finding == :defective and history.stands(record, @records)
  }

  claim (result == :unrecorded) == (@records.size == 0)
  claim (result is :repaired | :satisfactory)
    == (@records.size > 0 and every record in @records { not history.stands(record, @records) })
  claim if result is :repaired | :satisfactory { (result == :repaired) == @has(:repaired) }

  if @has_standing(:defective) { return :defective }
  if @has_standing(:inaccessible) or @has_standing(:partly_seen) { return :inaccessible }
  if @has(:repaired) { return :repaired }
  if @records.is_empty() { :unrecorded } else { :satisfactory }
}

// Returns the required sections in the list's order, and then any others that the records name.
pub fn gather(required: [Name], records: [Record]) -> List<Section> {
  // Every required name has a section. Those come first, in the list's order.
  claim result.size >= required.size and every at, name in required { result[at].name == name }
  claim every at, section in result { section.is_required == (at < required.size) }

  // Every record has a section too.
  claim every record in records {
    any section in result { section.name.key == record.section.key }
  }

  // A section has all of its own records, and no others.
  claim every section in result {
    section.records == records.filter(record => record.section.key == section.name.key)
  }

  // No section is made up.
  claim every section in result {
    if section.is_required {
      required.has(section.name)
    } else {
      section.records.size > 0
        and section.name == section.records[0].section
        and required.all(name => name.key != section.name.key)
    }
  }

  // No section comes twice.
  claim if required.all_distinct(name => name.key) {
    result.all_distinct(section => section.name.key)
  }

  by_key = records.group_by(record => record.section.key)
  required_keys = Set.of(required.map(name => name.key))

  var sections = required.map(name => {
    Section { name, is_required: true, records: by_key.get(name.key) else [] }
  })

  for key, found in by_key {
    invariant every record in records {
      _rest.has(record.section.key)
        or any section in sections { section.name.key == record.section.key }
    }

    invariant every section in sections {
      required_keys.has(section.name.key) or not _rest.has(section.name.key)
    }

    invariant if required.all_distinct(name => name.key) {
      sections.all_distinct(section => section.name.key)
    }

    if not required_keys.has(key) {
      sections.push(Section { name: found[0].section, is_required: false, records: found })
    }
  }

  sections
}
