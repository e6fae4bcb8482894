// The colored grid, with feeds up the side and speeds along the bottom.
import icons { Icon }
import ../../share/axes { Setting, rate_text }
import ../../share/verdicts { Verdict }
import ../../src/board { Board, Square }
import ./squares { Direction, beside, lead_through, square_id }
import ./verdict_views { VerdictIcon, paint }
import ./words { setting_text }

// Any phone shows this many at once.
const columns_that_fit = 5

// Showing this many to its left puts a square near the middle of a phone.
const columns_before = 3

// The board has at least one square.
pub view Matrix(board: Board, is_trimmed: Bool, selected: Setting?, on.select: Setting) {
  // Tab stops at just one square, and the arrow keys move among them.
  live tab_stop = selected else board.recommended else board.rows[0].squares[0].setting

  live column_width = if board.speeds.any(speed => speed >= 100_000) { 52 } else { 40 }

  // The server draws the grid before the script has come, when nothing would keep the squares and
  // their labels together. So neither can scroll until this has run.
  var can_scroll = false
  var scrolled_to = 0

  task allow_scrolling {
    await next_draw()
    @can_scroll = true
  }

  // A new rating doesn't restart this, since the squares would move under someone's finger.
  task scroll_across {
    run while @can_scroll and board.speeds.size > columns_that_fit
    restart on board.choice, is_trimmed

    setting = selected else first_of_interest(board) else return
    column = board.speeds.count(speed => speed < setting.speed)
    Window.scroll("squares", (column - columns_before) * @column_width, 0)
  }

  // The labels have no scroll bar, but the browser scrolls them too, as when it finds text there.
  fn bring_along(other_id: Str, left: F64) {
    position = left.round().to_int() else panic("a scroll is finite")

    // The one that's brought along reports it too, and answering that would stop a swipe.
    if position == @scrolled_to { return }
    @scrolled_to = position
    Window.scroll(other_id, position, 0)
  }

  fn move_from(setting: Setting, direction: Direction) {
    if beside(board, setting, direction) is some(next) { Window.focus(square_id(next.setting)) }
  }

  <figure
    class="matrix"
    class.tall={board.rows.size > 10}
    class.is-locked={not @can_scroll}
    class.broad={board.speeds.size > 10}
    style.--least-width="{board.speeds.size * @column_width + 32}px"
  >
    <div class="above">
      <p class="axis-title">"↑ Feed rate (in/min)"</p>
      <p class="more-columns" aria-hidden="true">"← Scroll for more speeds →"</p>
    </div>
    <table role="grid" aria-label="Ratings by feed rate and spindle speed">
      <tbody id="squares" on.scroll={bring_along("speed-labels", event.left)}>
        for row in board.rows key row.feed.units {
          <tr>
            <th scope="row">{rate_text(row.feed)}</th>
            for square in row.squares key square.setting.speed {
              <td>
                <SquareButton
                  board={board}
                  square={square}
                  id={square_id(square.setting)}
                  aria-pressed={selected == square.setting}
                  tabindex={if @tab_stop == square.setting { 0 } else { -1 }}
                  on.click={on.select(square.setting)}
                  on.keydown.up.prevent={move_from(square.setting, :up)}
                  on.keydown.down.prevent={move_from(square.setting, :down)}
                  on.keydown.left.prevent={move_from(square.setting, :left)}
                  on.keydown.right.prevent={move_from(square.setting, :right)}
                />
              </td>
            }
          </tr>
        }
      </tbody>
      <tfoot id="speed-labels" on.scroll={bring_along("squares", event.left)}>
        <tr>
          <td></td>
          for speed in board.speeds { <th scope="col">{speed.with_commas()}</th> }
        </tr>
      </tfoot>
    </table>
    <p class="axis-title speeds">"Spindle speed (RPM) →"</p>
    <Legend has_hatching={board.choice is :machine(_) and not is_trimmed}/>
  </figure>
}

fn first_of_interest(board: Board) -> Setting? {
  rated = board.rows.flat_map(row => row.squares).first_where(it => it.verdict is not none)
  board.recommended else board.leads.first()?.target else rated?.setting
}

view SquareButton(board: Board, square: Square, ...button) {
  live is_recommended = board.recommended == square.setting
  live lead = lead_through(board, square.setting)

  <button
    type="button"
    class="plain square {paint(square.verdict)}"
    class.has-room={square.has_room}
    class.is-recommended={@is_recommended}
    class.is-lead={@lead is not none}
    class.is-next={@lead is some(lead) and lead == board.leads[0]}
    class.out-of-reach={board.choice.rules_out(square.setting)}
    aria-label={describe(board, square)}
    ...
  >
    if @is_recommended {
      <Icon name={icons.star}/>
    } else if square.has_room {
      <Icon name={icons.check_check}/>
    } else if square.verdict is some(verdict) {
      <VerdictIcon verdict={verdict}/>
    } else if @lead is not none {
      <Icon name={icons.flask_conical}/>
    }
    if square.standing_ratings > 1 { <span class="count">"{square.standing_ratings}"</span> }
  </button>
}

fn describe(board: Board, square: Square) -> Text {
  remark = if board.recommended == square.setting {
    ", recommended"
  } else if square.has_room {
    ", with room for error"
  } else if lead_through(board, square.setting) is not none {
    ", worth trying"
  } else {
    ""
  }

  reach = if board.choice.rules_out(square.setting) { ", out of reach" } else { "" }
  "{setting_text(square.setting)}: {square.verdict?.name else "untried"}{remark}{reach}"
}

view Legend(has_hatching: Bool) {
  <figcaption>
    <span><span class="swatch is-recommended"><Icon name={icons.star}/></span>"Recommended"</span>
    <span>
      <span class="swatch has-room"><Icon name={icons.check_check}/></span>"Room for error"
    </span>
    for verdict in Verdict.all key verdict {
      <span>
        <span class="swatch {paint(verdict)}"><VerdictIcon verdict={verdict}/></span>{verdict.label}
      </span>
    }
    <span><span class="swatch is-next"><Icon name={icons.flask_conical}/></span>"Try first"</span>
    <span>
      <span class="swatch is-lead"><Icon name={icons.flask_conical}/></span>"Worth trying"
    </span>
    <span><span class="swatch is-untried"></span>"Untried"</span>
    if has_hatching {
      <span><span class="swatch is-untried out-of-reach"></span>"Out of reach"</span>
    }
    <p>"Each square shows its worst standing rating. A number says how many it has."</p>
  </figcaption>
}
