// What to try next, to justify a faster feed.
import icons { Icon }
import ../../share/axes { Feed, Setting }
import ../../share/reach { Limits }
import ../../src/board { Board }
import ../../src/leads { Lead }
import ./squares { candidates, is_beside_damage }
import ./words { feed_text, gain_text, limits_text, setting_text }

const leads_at_first = 3

pub view LeadList(board: Board, on.select: Setting) {
  var shows_all = false
  live count = if @shows_all { board.leads.size } else { min(board.leads.size, leads_at_first) }

  <section class="leads">
    <h2><Icon name={icons.flask_conical}/>"Worth trying"</h2>
    if board.leads.is_empty() {
      <p class="muted">{why_none(board)}</p>
    } else {
      <ol>
        for i, lead in board.leads[..@count] key i {
          <LeadRow board={board} lead={lead} on.select={on.select(value)}/>
        }
      </ol>
    }
    if board.leads.size > leads_at_first {
      <button class="link" on.click={@shows_all = not @shows_all}>
        if @shows_all { "Show fewer" } else { "Show all {board.leads.size} leads" }
      </button>
    }
  </section>
}

view LeadRow(board: Board, lead: Lead, on.select: Setting) {
  <li>
    <h3>
      {setting_text(lead.target)}
      if board.recommended is some(best) {
        <span class="badge primary">{gain_text(best.feed, lead.target.feed)}</span>
      }
    </h3>
    <p>
      if lead.to_try.size == 1 {
        "Qualifies if this runs clean:"
      } else {
        "Qualifies if these {lead.to_try.size} run clean:"
      }
    </p>
    <div class="tries">
      for i, setting in lead.to_try key i {
        <button class="small" on.click={on.select(setting)}>
          {setting_text(setting)}
          if is_beside_damage(board, setting) {
            <span class="danger" role="img" aria-label="Beside damage" title="Beside damage">
              <Icon name={icons.triangle_alert}/>
            </span>
          }
        </button>
      }
    </div>
  </li>
}

fn why_none(board: Board) -> Text {
  if board.choice is :machine(machine) and is_held_back(board, machine.limits) {
    "There's no lead because of this machine's limits: {limits_text(machine.limits)}."
  } else if board.recommended?.feed == ceiling(board) {
    "This grid can't recommend more than {feed_text(ceiling(board))}. A foreman can add faster feeds."
  } else if board.rows.any(row => row.squares.any(square => square.verdict == :clean)) {
    "Nothing untried near the clean squares could justify a faster feed."
  } else {
    "Start near the tool maker's setting. Once a square runs clean, you'll see where to go next."
  }
}

// The top row is an edge, so the one under it is as fast as this grid can recommend.
fn ceiling(board: Board) -> Feed { board.rows[1].feed }

// Whether the machine's limits rule out a lead, or would even with other ratings or more feeds.
fn is_held_back(board: Board, limits: Limits) -> Bool {
  if board.has_more_out_of_reach { return true }
  best = board.recommended else return candidates(board).is_empty()
  if best.feed == ceiling(board) { return limits.top_feed <= board.rows[0].feed }
  candidates(board).all(square => square.setting.feed <= best.feed)
}
