// The colored grid, with feeds up the side and speeds along the bottom.
import ../../share/axes { rate_text }
import ../../share/verdicts { Verdict }
import ../../src/board { Board, Square }
import ./verdict_views { VerdictIcon, paint }
import ./words { setting_text }

pub view Matrix(board: Board) {
  <figure class="matrix">
    <p class="axis-title">"↑ Feed rate (in/min)"</p>
    <div class="scroller">
      <table
        aria-label="Ratings by feed rate and spindle speed"
        style.min-width="{board.speeds.size * 3 + 3}rem"
      >
        <tbody>
          for row in board.rows key row.feed.units {
            <tr>
              <th scope="row">{rate_text(row.feed)}</th>
              for square in row.squares key square.setting.speed {
                <td><SquareButton square={square}/></td>
              }
            </tr>
          }
        </tbody>
        <tfoot>
          <tr>
            <td></td>
            for speed in board.speeds { <th scope="col">{speed.with_commas()}</th> }
          </tr>
        </tfoot>
      </table>
    </div>
    <p class="axis-title speeds">"Spindle speed (RPM) →"</p>
    <Legend/>
  </figure>
}

view SquareButton(square: Square, ...button) {
  <button
    type="button"
    class="plain square {paint(square.verdict)}"
    aria-label={describe(square)}
    ...
  >
    if square.verdict is some(verdict) { <VerdictIcon verdict={verdict}/> }
    if square.standing_ratings > 1 { <span class="count">"{square.standing_ratings}"</span> }
  </button>
}

fn describe(square: Square) -> Text {
  "{setting_text(square.setting)}: {square.verdict?.name else "untried"}"
}

view Legend() {
  <figcaption>
    for verdict in Verdict.all key verdict {
      <span>
        <span class="swatch {paint(verdict)}"><VerdictIcon verdict={verdict}/></span>{verdict.label}
      </span>
    }
    <span><span class="swatch is-untried"></span>"Untried"</span>
    <p>"Each square shows its worst standing rating. A number says how many it has."</p>
  </figcaption>
}
