// What to try next, to justify a faster feed.
import icons { Icon }
import ../../share/axes { Setting }
import ../../src/board { Board }
import ../../src/leads { Lead }
import ./squares { is_beside_damage }
import ./words { feed_text, gain_text, setting_text }

const leads_at_first = 3

pub view LeadList(board: Board, on.select: Setting) {
  var shows_all = false
  live count = if @shows_all { board.leads.size } else { min(board.leads.size, leads_at_first) }

  <section class="leads">
    <h2><Icon name={icons.flask_conical}/>"Worth trying"</h2>
    if board.leads.is_empty() {
      <p class="muted">{why_none(board)}</p>
    } else {
      <ol>
        for i, lead in board.leads[..@count] key i {
          <LeadRow board={board} lead={lead} on.select={on.select(value)}/>
        }
      </ol>
    }
    if board.leads.size > leads_at_first {
      <button class="link" on.click={@shows_all = not @shows_all}>
        if @shows_all { "Show fewer" } else { "Show all {board.leads.size} leads" }
      </button>
    }
  </section>
}

view LeadRow(board: Board, lead: Lead, on.select: Setting) {
  <li>
    <h3>
      {setting_text(lead.target)}
      if board.recommended is some(best) {
        <span class="badge primary">{gain_text(best.feed, lead.target.feed)}</span>
      }
    </h3>
    <p>
      if lead.to_try.size == 1 {
        "Qualifies if this runs clean:"
      } else {
        "Qualifies if these {lead.to_try.size} run clean:"
      }
    </p>
    <div class="tries">
      for i, setting in lead.to_try key i {
        <button class="small" on.click={on.select(setting)}>
          {setting_text(setting)}
          if is_beside_damage(board, setting) {
            <span class="danger" role="img" aria-label="Beside damage" title="Beside damage">
              <Icon name={icons.triangle_alert}/>
            </span>
          }
        </button>
      }
    </div>
  </li>
}

fn why_none(board: Board) -> Text {
  // The top row is an edge, so the one under it is as fast as this grid can recommend.
  ceiling = board.rows[1].feed
  if board.recommended?.feed == ceiling {
    "This grid can't recommend more than {feed_text(ceiling)}. A foreman can add faster feeds."
  } else if board.rows.any(row => row.squares.any(square => square.verdict == :clean)) {
    "Nothing untried near the clean squares could justify a faster feed."
  } else {
    "Start near the tool maker's setting. Once a square runs clean, you'll see where to go next."
  }
}
