// Lemmas for log.stet.
part of log

// Each readable row has a record of its own case, and no case goes by two numbers.
spec fn are_numbered_right(readings: [Reading], rows: [Row], layout: Layout) -> Bool {
  readings.size == rows.size
    and (every i, row in rows {
      if is_readable(row, layout) {
        readings[i] is :used(record)
          and record.line == row.line
          and are_one_case(record.id, row.cell(layout.case), layout)
      }
    })
    and every a in readings {
      every b in readings {
        if a is :used(first) and b is :used(second) and are_one_case(first.id, second.id, layout) {
          first.id == second.id
        }
      }
    }
}

proof fn gathering_keeps_rows(log: Log, readings: [Reading], rows: [Row], layout: Layout) {
  require is_gathered(log, readings) and are_numbered_right(readings, rows, layout)

  claim has_one_case_each(log, rows, layout)

  records = readings.filter_map(it => it.record())
  prove every record in records {
    any case in log.cases {
      case.id == record.id and any entry in case.entries { entry.line == record.line }
    }
  }

  prove every case in log.cases {
    any record in records { record.id == case.id }
  }
}
