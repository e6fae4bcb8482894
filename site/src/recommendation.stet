// The setting that a grid recommends, or why it has none.
import icons { Icon }
import ../../share/axes { rate_text }
import ../../src/board { Board }
import ./machine_picker { NotYetRun }
import ./squares { candidates }

pub view Recommendation(board: Board) {
  <section class="recommendation" class.is-found={board.recommended is not none} aria-live="polite">
    if board.recommended is some(best) {
      <h2><Icon name={icons.star}/>"Recommended"</h2>
      <p class="figures">
        <strong>{rate_text(best.feed)}</strong>
        " in/min at "
        <strong>{best.speed.with_commas()}</strong>
        " RPM"
      </p>
      if board.is_not_yet_run { <NotYetRun/> }
      feed = if board.choice is :whole_shop { "feed" } else { "feed within reach" }
      <p>"The fastest {feed} that has a clean square with four clean neighbors."</p>
    } else if board.is_retired {
      <h2><Icon name={icons.archive}/>"Retired"</h2>
      <p>"This grid is kept for the record. It takes no new ratings, and recommends nothing."</p>
    } else if board.choice.is_gone() {
      <h2>"No advice"</h2>
      <p>"The machine that was picked is no longer in use."</p>
    } else if board.rows.any(row => row.squares.any(square => square.has_room)) {
      <h2>"No recommendation for this machine"</h2>
      <p>"Its limits rule out every square that has room for error."</p>
    } else if candidates(board).is_empty() {
      <h2>"No recommendation for this machine"</h2>
      <p>"Its limits rule out every square that has four neighbors."</p>
    } else {
      <h2>"No recommendation yet"</h2>
      <p>"A square has to be clean, and so do the four beside it."</p>
    }
  </section>
}
