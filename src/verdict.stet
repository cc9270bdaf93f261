// The overall verdict on a flue, and the concerns that stand in the way of a clear one.
import ./history
import ./names { Name }
import ./survey { Record, Required, Section }

pub type Verdict = clear | defective | incomplete | defective_and_incomplete

// One section can raise several, as when a crack was found in the half that could be seen.
pub type Concern = defect | unseen | partly_seen | unrecorded

pub fn raises(section: Section, concern: Concern) -> Bool {
  match concern {
    :defect => section.has_standing(:defective)
    :unseen => section.has_standing(:inaccessible)
    :partly_seen => section.has_standing(:partly_seen)
    :unrecorded => section.records.is_empty()
  }
}

pub fn decide(sections: [Section]) -> Verdict {
  claim (result == :clear) == sections.all(section => section.group() is :repaired | :satisfactory)

  has_defect = sections.any(section => raises(section, :defect))
  has_gap = sections.any(section => {
    raises(section, :unseen) or raises(section, :partly_seen) or raises(section, :unrecorded)
  })

  verdict_for(has_defect, has_gap)
}

table verdict_for(has_defect: Bool, has_gap: Bool) -> Verdict {
  false | false => :clear
  true  | false => :defective
  false | true  => :incomplete
  true  | true  => :defective_and_incomplete
}

spec fn is_recorded(name: Name, records: [Record]) -> Bool {
  any record in records { record.section.key == name.key }
}

// Whether no later visit to its own section has settled the defect or the blocked view.
pub spec fn stands(record: Record, records: [Record]) -> Bool {
  history.stands(record, records.filter(other => other.section.key == record.section.key))
}

pub spec fn is_seen_and_sound(required: [Name], records: [Record]) -> Bool {
  (every name in required { is_recorded(name, records) })
    and every record in records { not stands(record, records) }
}

// The verdict in terms of what the inspector wrote, so that it covers the gathering too.
pub proof fn follows_the_records(required: Required, records: [Record]) {
  claim (decide(survey.gather(required, records)) == :clear) == is_seen_and_sound(required, records)

  claim (decide(survey.gather(required, records)) is :defective | :defective_and_incomplete)
    == any record in records { record.finding == :defective and stands(record, records) }

  claim (decide(survey.gather(required, records)) is :incomplete | :defective_and_incomplete)
    == ((any name in required { not is_recorded(name, records) })
      or (any record in records {
        record.finding is :inaccessible | :partly_seen and stands(record, records)
      }))

  sections = survey.gather(required, records)
  prove sections.any(section => raises(section, :unrecorded))
    == any name in required { not is_recorded(name, records) }
}
