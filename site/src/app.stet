// A board that builds its own columns from a log of complaint handling.
import widgets/dialog
import widgets/tooltips
import ./views/board { Board }
import ./views/masthead { Masthead }
import ./views/player { Player }

view Page() {
  <main class="page">
    <Masthead/>
    <section class="stage" aria-label="The board"><Board/><Player/></section>
    <dialog.ConfirmDialog/>
    <tooltips.Tooltips/>
  </main>
}
