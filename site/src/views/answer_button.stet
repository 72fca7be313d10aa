// A button that decides something about a column, and so goes away. Another column's button can
// then be under the pointer, so each takes only the first click of a run. Stet's own guard misses
// that when one element is drawn again for the next column.
pub view AnswerButton(children: view(), on.answer, ...button) {
  <button on.click={if event.click_count <= 1 { on.answer() }} ...>
    children()
  </button>
}
