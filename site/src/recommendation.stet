// The setting that a grid recommends, or why it has none.
import icons { Icon }
import ../../share/axes { rate_text }
import ../../src/board { Board }

pub view Recommendation(board: Board) {
  <section class="recommendation" class.is-found={board.recommended is not none} aria-live="polite">
    if board.recommended is some(best) {
      <h2><Icon name={icons.star}/>"Recommended"</h2>
      <p class="figures">
        <strong>{rate_text(best.feed)}</strong>
        " in/min at "
        <strong>{best.speed.with_commas()}</strong>
        " RPM"
      </p>
      <p>"The fastest feed that has a clean square with four clean neighbors."</p>
    } else if board.is_retired {
      <h2><Icon name={icons.archive}/>"Retired"</h2>
      <p>"This grid is kept for the record. It takes no new ratings, and recommends nothing."</p>
    } else {
      <h2>"No recommendation yet"</h2>
      <p>"A square has to be clean, and so do the four beside it."</p>
    }
  </section>
}
