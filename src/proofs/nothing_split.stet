// Shows that names that differ only in their quotes and dashes are one section, which has the
// records of both.
part of owed

pub proof fn splits_nothing(required: Required, records: [Record], sections: [Section]) {
  require input.is_fit_list(required), input.are_fit_records(records)
  require sections == survey.gather(required, records)

  claim every one in sections {
    every other in sections {
      if names.are_twins(one.name.text, other.name.text) { one == other }
    }
  } by {
    names.twins_share_a_key(one.name, other.name)
  }

  claim every section in sections {
    every record in records {
      if names.are_twins(section.name.text, record.section.text) { section.records.has(record) }
    }
  }

  prove every section in sections { is_well_named(section) }
}
