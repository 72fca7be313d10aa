// Says which groups the page is narrowed to.
import icons { Icon }
import ../log/case_fields { Value }
import ../state/grouping
import ../state/workspace

pub view ChoiceBar() {
  if grouping.choices.is_empty() { return }

  all = workspace.current.journeys.size.with_noun("case", "cases")

  <div class="choice-bar" role="status">
    <p>"{grouping.journeys.size.with_commas()} of {all}"</p>
    for field, value in grouping.choices {
      name = describe(field, value)
      <button class="small" aria-label="Remove {name}" on.click={grouping.remove(field)}>
        <span>{name}</span><Icon name={icons.x}/>
      </button>
    }
  </div>
}

pub fn describe(field: Int, value: Value) -> Text {
  "{workspace.fields.get(field)?.name else ""}: {value.name()}"
}
