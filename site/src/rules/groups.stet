// Divides the cases by one of their fields, and narrows them to the groups that were chosen.
import extra/text_order
import ../log/case_fields { Field, Value }
import ./costs { Pattern }
import ./journey { Journey }
import ./study { Study }
import ./totals { Totals }

// The value that's chosen in each field that has one, by the field's position.
pub type Choices = Map<Int, Value>

// `cases` holds positions in the whole log, and `mixed` counts those that had several values.
pub data Group {
  value: Value,
  cases: List<Int>,
  totals: Totals,
  quick: Int,
  costliest: Pattern?,
  mixed: Int,
}

// The cases that are in all the chosen groups. They're only picked out, and never measured again.
pub fn narrow(study: Study, fields: [Field], choices: Choices) -> List<Journey> {
  journeys_at(cases_within(choices, fields, study.journeys.size), study)
}

// The groups of one field, among the cases that are within the choices in the other fields.
pub fn compare(
  study: Study,
  fields: [Field],
  choices: Choices,
  field: Int,
  quick_limit: Int,
) -> List<Group> {
  compared = fields[field]
  counted = cases_within(choices.filter((other, _) => other != field), fields, study.journeys.size)
  groups = counted
    .group_by(case => compared.values[case])
    .map((value, cases) => measure(value, cases, compared, study, quick_limit))
  groups.sorted_by(
    group => (
      if group.value is :month(year, month) { year * 12 + month } else { 0 },
      -group.totals.detour_time,
      -group.totals.cases,
      text_order.sort_key(group.value.name()),
    )
  )
}

fn measure(value: Value, cases: [Int], field: Field, study: Study, quick_limit: Int) -> Group {
  journeys = journeys_at(cases, study)
  Group {
    value,
    cases,
    totals: totals.of(journeys, study.process),
    quick: totals.quick_count(journeys, quick_limit),
    costliest: costs.ranked_detours(journeys).first()?.pattern,
    mixed: cases.count(case => field.mixed.has(case)),
  }
}

fn cases_within(choices: Choices, fields: [Field], count: Size) -> List<Int> {
  List
    .filled_by(count, case => case)
    .filter(case => choices.all((field, value) => fields.get(field)?.values.get(case) == value))
}

fn journeys_at(cases: [Int], study: Study) -> List<Journey> {
  cases.map(case => study.journeys[case])
}
