// The selected square: where it stands, a form to rate it, and its ratings so far.
import icons { Icon }
import ../../share/axes { Setting }
import ../../share/reach { ShownMachine }
import ../../src/board { Board, Square }
import ../../src/ratings
import ./rating_form { RatingForm }
import ./rating_list { RatingList }
import ./squares { is_beside_damage, lead_through, neighbors }
import ./words { setting_text }

pub view SquarePanel(board: Board, square: Square, all_machines: List<ShownMachine>, on.close) {
  live history = Server.ratings.at_square(board.name.id, square.setting)

  <section class="card panel" aria-label="Selected square" on.keydown.escape={on.close()}>
    <header>
      <h2 tabindex="-1" autofocus>{setting_text(square.setting)}</h2>
      <button class="ghost icon" aria-label="Close" on.click={on.close()}>
        <Icon name={icons.x}/>
      </button>
    </header>
    if not board.is_retired {
      <Standing board={board} square={square}/>
      <RatingForm
        key={board.name.id}
        grid={board.name}
        setting={square.setting}
        all_machines={all_machines}
      />
    } else if square.verdict is none {
      <p class="muted">"It has no standing rating."</p>
    }
    if @history is some(history) and not history.is_empty() {
      <RatingList ratings={history} grid_id={board.name.id}/>
    }
  </section>
}

// Says why the square is recommended, or isn't.
view Standing(board: Board, square: Square) {
  live around = neighbors(board, square.setting)

  <div class="standing">
    if board.choice.rules_out(square.setting) { <p><b>"Out of reach for this machine."</b></p> }
    match square.verdict {
      none => <Untried board={board} setting={square.setting}/>
      some(:rough) | some(:damaging) => <p>
        "It shows its worst rating for as long as that stands, however many clean runs follow."
      </p>
      some(:clean) if board.choice.is_gone() => <p>"It's clean."</p>
      some(:clean) if board.recommended == square.setting => <p>
        "This is the recommended setting."
      </p>
      some(:clean) if square.has_room => <p>
        "It has room for error, since all four neighbors are clean."
      </p>
      some(:clean) if @around.size < 4 => <p>
        "It's clean, but an edge square is never recommended."
      </p>
      some(:clean) => {
        <p>"It's clean, but has no room for error:"</p>
        <ul>
          for i, neighbor in @around.filter(it => it.verdict != :clean) key i {
            <li>"{setting_text(neighbor.setting)} is {neighbor.verdict?.name else "untried"}"</li>
          }
        </ul>
      }
    }
  </div>
}

view Untried(board: Board, setting: Setting) {
  if lead_through(board, setting) is some(lead) {
    others = lead.to_try.size - 1
    runs = if others == 0 { "A clean run here" } else { "Clean runs here and on {others} more" }
    <p>"Untried. {runs} would qualify {setting_text(lead.target)}."</p>
  } else {
    <p>"Untried. It has no standing rating."</p>
  }
  if is_beside_damage(board, setting) {
    <p class="danger">"Take care: a setting next to this one has done damage."</p>
  }
}
