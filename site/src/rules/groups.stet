// Divides the cases by one of their fields, and narrows them to the groups that were chosen.
import extra/text_order
import ../log/case_fields { Field, Value }
import ./costs { Pattern }
import ./journey { Journey, time_on_detours }
import ./study { Study }
import ./totals { Totals }

part proofs/groups

// The value that's chosen in each field that has one, by the field's position.
pub type Choices = Map<Int, Value>

// `cases` holds positions in the whole log, and `mixed` counts those that had several values.
pub data Group {
  value: Value,
  cases: List<Int>,
  totals: Totals,
  quick: Int,
  costliest: Pattern?,
  mixed: Int,
}

pub fn choosing(take choices: Choices, field: Int, value: Value) -> Choices {
  claim every other: Int {
    result.get(other) == if other == field { some(value) } else { (old choices).get(other) }
  }

  choices[field] = value
  choices
}

pub fn without(choices: Choices, field: Int) -> Choices {
  claim every other: Int {
    result.get(other) == if other == field { none } else { choices.get(other) }
  }

  choices.filter((other, _) => other != field)
}

spec fn is_within(case: Int, choices: Choices, fields: [Field]) -> Bool {
  every field, value in choices { fields.get(field)?.values.get(case) == value }
}

spec fn all_within(choices: Choices, fields: [Field], count: Size) -> [Int] {
  range_list(0, count).filter(case => is_within(case, choices, fields))
}

// The cases that are in all the chosen groups. They're only picked out, and never measured again.
pub fn narrow(study: Study, fields: [Field], choices: Choices) -> List<Journey> {
  // Each is just as it is in the whole log.
  claim result == all_within(choices, fields, study.journeys.size).map(case => study.journeys[case])
  claim if choices.is_empty() { result == study.journeys }

  journeys_at(cases_within(choices, fields, study.journeys.size), study)
}

// The groups of one field, among the cases that are within the choices in the other fields.
pub fn compare(
  study: Study,
  fields: [Field],
  choices: Choices,
  field: Int,
  quick_limit: Int,
) -> List<Group> {
  require 0 <= field < fields.size and fields[field].values.size == study.journeys.size

  // Each case that's counted is in exactly one group, which is the only one with its value.
  spec others = without(choices, field)
  claim every case in 0..study.journeys.size {
    result.count(group => group.cases.has(case))
      == if is_within(case, others, fields) { 1 } else { 0 }
  }

  claim every group in result {
    group.cases.size > 0
      and every case in group.cases { fields[field].values.get(case) == group.value }
  }

  claim every j in 0..result.size {
    every i in 0..j { result[i].value != result[j].value }
  }

  // The groups add up to the totals of those cases.
  spec all = narrow(study, fields, others)
  claim result.sum(group => group.totals.cases) == all.size
  claim result.sum(group => group.totals.detour_time) == all.sum(time_on_detours)
  claim result.sum(group => group.quick) == all.count(journey => journey.is_quick(quick_limit))

  // A group has the figures that the page gets once it's chosen.
  claim every group in result {
    has_figures_of(
      group,
      narrow(study, fields, choosing(choices, field, group.value)),
      study,
      quick_limit,
    )
  }

  counted = cases_within(without(choices, field), fields, study.journeys.size)
  groups = divide(counted, fields[field], study, quick_limit)
  prove every group in groups {
    identical(
      group.cases,
      cases_within(choosing(choices, field, group.value), fields, study.journeys.size),
    )
  } by {
    choosing_narrows(choices, fields, field, group.value, study.journeys.size)
  }

  prove every case in 0..study.journeys.size {
    groups.count(group => group.cases.has(case)) == if counted.has(case) { 1 } else { 0 }
  } by {
    one_group_has(case, groups, counted, fields[field])
  }

  groups.sorted_by(
    group => (
      if group.value is :month(year, month) { year * 12 + month } else { 0 },
      -group.totals.detour_time,
      -group.totals.cases,
      text_order.sort_key(group.value.name()),
    )
  )
}

spec fn has_figures_of(group: Group, journeys: [Journey], study: Study, quick_limit: Int) -> Bool {
  group.totals == totals.of(journeys, study.process)
    and group.quick == totals.quick_count(journeys, quick_limit)
    and group.costliest == costs.ranked_detours(journeys).first()?.pattern
}

fn divide(cases: [Int], field: Field, study: Study, quick_limit: Int) -> List<Group> {
  require every case in cases { 0 <= case < study.journeys.size and case < field.values.size }

  claim every case in cases {
    any group in result { field.values[case] == group.value }
  }

  claim every group in result {
    group.cases.size > 0
      and identical(group.cases, cases.filter(case => field.values.get(case) == group.value))
      and has_figures_of(group, journeys_at(group.cases, study), study, quick_limit)
  }

  claim every j in 0..result.size {
    every i in 0..j { result[i].value != result[j].value }
  }

  claim result.sum(group => group.totals.cases) == cases.size
  claim result.sum(group => group.totals.detour_time)
    == cases.sum(case => detour_time_of(case, study))
  claim result.sum(group => group.quick)
    == cases.sum(case => one_if_quick(case, study, quick_limit))

  by_value = cases.group_by(case => field.values[case])
  prove every value, own in by_value {
    identical(own, cases.filter(case => value_of(case, field) == value))
  }

  proof sum_by_groups(cases, case => value_of(case, field), by_value, _ => 1)
  proof sum_by_groups(
    cases,
    case => value_of(case, field),
    by_value,
    case => detour_time_of(case, study),
  )
  proof sum_by_groups(
    cases,
    case => value_of(case, field),
    by_value,
    case => one_if_quick(case, study, quick_limit),
  )
  groups = by_value.map((value, own) => measure(value, own, field, study, quick_limit))

  // Each group has its own part of those three sums.
  spec entries = by_value.entry_list()
  prove groups.size == entries.size
  prove every i in 0..groups.size {
    groups[i].value == entries[i].key and identical(groups[i].cases, entries[i].value)
  }

  prove every i in 0..groups.size { groups[i].totals.cases == entries[i].value.sum(_ => 1) }
  prove every i in 0..groups.size {
    groups[i].totals.detour_time == entries[i].value.sum(case => detour_time_of(case, study))
  }

  prove every i in 0..groups.size {
    groups[i].quick == entries[i].value.sum(case => one_if_quick(case, study, quick_limit))
  }

  groups
}

fn measure(value: Value, cases: [Int], field: Field, study: Study, quick_limit: Int) -> Group {
  claim result.value == value and identical(result.cases, cases)
  claim has_figures_of(result, journeys_at(cases, study), study, quick_limit)
  claim result.totals.cases == cases.size
  claim result.totals.detour_time == cases.sum(case => detour_time_of(case, study))
  claim result.quick == cases.sum(case => one_if_quick(case, study, quick_limit))

  journeys = journeys_at(cases, study)
  Group {
    value,
    cases,
    totals: totals.of(journeys, study.process),
    quick: totals.quick_count(journeys, quick_limit),
    costliest: costs.ranked_detours(journeys).first()?.pattern,
    mixed: cases.count(case => field.mixed.has(case)),
  }
}

fn cases_within(choices: Choices, fields: [Field], count: Size) -> List<Int> {
  claim identical(result, all_within(choices, fields, count))

  var cases = List<Int>()
  for case in 0..count {
    invariant identical(cases, range_list(0, case).filter(it => is_within(it, choices, fields)))

    if choices.all((field, value) => fields.get(field)?.values.get(case) == value) {
      cases.push(case)
    }
  }

  cases
}

fn journeys_at(cases: [Int], study: Study) -> List<Journey> {
  claim identical(result, cases.map(case => study.journeys[case]))
  claim result.sum(time_on_detours) == cases.sum(case => detour_time_of(case, study))

  cases.map(case => study.journeys[case])
}
