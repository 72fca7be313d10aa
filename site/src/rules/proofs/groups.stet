// Lemmas for groups.stet.
part of groups

spec fn value_of(case: Int, field: Field) -> Value { field.values.get(case) else :not_given }

spec fn detour_time_of(case: Int, study: Study) -> Int {
  if study.journeys.get(case) is some(journey) { time_on_detours(journey) } else { 0 }
}

spec fn one_if_quick(case: Int, study: Study, quick_limit: Int) -> Int {
  if study.journeys.get(case) is some(journey) and journey.is_quick(quick_limit) { 1 } else { 0 }
}

proof fn choosing_narrows(
  choices: Choices,
  fields: [Field],
  field: Int,
  value: Value,
  count: Size,
) {
  require 0 <= field < fields.size

  claim identical(
    all_within(choosing(choices, field, value), fields, count),
    all_within(without(choices, field), fields, count)
      .filter(case => fields[field].values.get(case) == value),
  )

  prove every case: Int {
    is_within(case, choosing(choices, field, value), fields)
      == (is_within(case, without(choices, field), fields)
        and fields[field].values.get(case) == value)
  }
}

proof fn one_group_has(case: Int, groups: [Group], cases: [Int], field: Field) {
  require every group in groups {
    group.cases.has(case) == (cases.has(case) and field.values.get(case) == group.value)
  }

  require every j in 0..groups.size {
    every i in 0..j { groups[i].value != groups[j].value }
  }

  claim groups.count(group => group.cases.has(case))
    == if any group in groups { group.cases.has(case) } { 1 } else { 0 }

  if groups.size > 0 { one_group_has(case, groups[..groups.size - 1], cases, field) }
}
