// A board that builds its own columns from a log of complaint handling.
import widgets/dialog
import widgets/tooltips
import ./views/board { Board }
import ./views/case_dialog { CaseDialog }
import ./views/choice_bar { ChoiceBar }
import ./views/figures { Figures }
import ./views/findings { Findings, FocusBar }
import ./views/ignored_bar { IgnoredBar }
import ./views/masthead { Masthead }
import ./views/merge_hints { MergeHints }
import ./views/notices { Notices }
import ./views/player { Player }
import ./views/route_bar { RouteBar }

view Page() {
  <main class="page">
    <Masthead/>
    // This gets the focus when a choice's button is removed.
    <section id="summary" aria-label="The figures" tabindex="-1">
      <ChoiceBar/>
      <Figures/>
    </section>
    // And this gets it when the last ignored column is counted again.
    <section id="stage" class="stage" aria-label="The board" tabindex="-1">
      <RouteBar/>
      <MergeHints/>
      <Notices/>
      <IgnoredBar/>
      <FocusBar/>
      <Board/>
      <Player/>
    </section>
    <Findings/>
    <CaseDialog/>
    <dialog.ConfirmDialog/>
    <tooltips.Tooltips/>
  </main>
}
