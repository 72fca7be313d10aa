// A board that builds its own columns from a log of complaint handling.
import ./state/workspace
import ./views/board { Board }
import ./views/words

view Page() {
  <main class="page">
    <Masthead/>
    <section class="stage" aria-label="The board"><Board/></section>
  </main>
}

view Masthead() {
  live study = workspace.current

  <header class="masthead">
    <hgroup>
      <h1>"How complaints " <em>"really"</em> " travel"</h1>
      <p class="about">
        "An invented sample: {@study.journeys.size.with_noun("case", "cases")}, "
        "{words.date(@study.start)} to {words.date(@study.end)}"
      </p>
    </hgroup>
  </header>
}
