// When a grid's screen is trimmed to the picked machine, and what it says about the rest.
import icons { Icon }
import ../../share/axes { Setting }
import ../../src/board { Board, Square }
import ./trimming { trim, trouble_left_out }
import ./verdict_views { VerdictBadge }
import ./words { setting_text }

pub const trim_button_id: HtmlName = "trim-button"

// Says which part of the board to plot. The rest of the screen needs all of it, since a neighbor
// may be out of reach.
pub helper trimmed_plot(board: Board, machine_id: Text?, selected: Setting?, on.hide_selected) {
  var wants_whole = false
  live in_reach = trim(board)
  live is_selected_beyond = selected is some(setting) and board.choice.rules_out(setting)

  pub live speeds_beyond = board.speeds.size - @in_reach.speeds.size
  pub live feeds_beyond = board.rows.size - @in_reach.rows.size
  pub live can_trim = @speeds_beyond > 0 or @feeds_beyond > 0
  pub live is_trimmed = @can_trim and not @wants_whole and not @is_selected_beyond
  pub live drawn = if @is_trimmed { @in_reach } else { board }
  pub live has_squares = not @drawn.speeds.is_empty() and not @drawn.rows.is_empty()
  pub live trouble: List<Square> = if @is_trimmed { trouble_left_out(board) } else { [] }

  task trim_for_each_machine {
    restart on machine_id
    @wants_whole = false
  }

  pub fn toggle() {
    @wants_whole = @is_trimmed
    if @is_selected_beyond { on.hide_selected() }
  }

  // Whether this square is left out, once it isn't selected.
  pub fn leaves_out(setting: Setting) -> Bool {
    not @wants_whole and board.choice.rules_out(setting)
  }
}

pub view TrimBar(plot: trimmed_plot) {
  if plot.can_trim {
    beyond = counts_text(plot.speeds_beyond, plot.feeds_beyond)
    <div class="trim-bar">
      <p>"{beyond} {if plot.is_trimmed { "left out" } else { "out of reach" }}."</p>
      <button class="small" id={trim_button_id} on.click={plot.toggle()}>
        if plot.is_trimmed { "Show whole grid" } else { "Trim to this machine" }
      </button>
    </div>
  }
  if not plot.trouble.is_empty() {
    <p class="trouble-count">
      "That includes {plot.trouble.size.with_noun("rough or damaging square", "rough or damaging squares")}, listed below."
    </p>
  }
}

// As in "2 speeds and 1 feed are".
fn counts_text(speeds: Int, feeds: Int) -> Text {
  var counts = List<Text>()
  if speeds > 0 { counts.push(speeds.with_noun("speed", "speeds")) }
  if feeds > 0 { counts.push(feeds.with_noun("feed", "feeds")) }
  "{counts.join(" and ")} {if speeds + feeds == 1 { "is" } else { "are" }}"
}

pub view TroubleLeftOut(squares: List<Square>, on.select: Setting) {
  if not squares.is_empty() {
    <section class="left-out">
      <h2><Icon name={icons.triangle_alert}/>"Trouble out of reach"</h2>
      <p>"These squares are left out of the grid. Pick one to see its ratings."</p>
      <ul>
        for square in squares key square.setting {
          verdict = square.verdict else panic("a square with trouble has been rated")
          <li>
            <button class="link" on.click={on.select(square.setting)}>
              {setting_text(square.setting)}
            </button>
            <VerdictBadge verdict={verdict} is_standing={true}/>
          </li>
        }
      </ul>
    </section>
  }
}
