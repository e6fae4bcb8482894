// One tool in one metal.
import drafts
import icons { Icon }
import ../../share/axes { Feed, Setting, Speed }
import ../../src/account
import ../../src/board { Board, Square }
import ../../src/grids
import ../../src/machines
import ../../src/ratings
import ./half_filled
import ./layout { Shell }
import ./lead_list { LeadList }
import ./machine_picker { MachinePicker }
import ./matrix { Matrix }
import ./picking { link }
import ./rating_list { RatingList }
import ./recommendation { Recommendation }
import ./square_panel { SquarePanel }
import ./squares { square_at, square_id }
import ./trim_views { TrimBar, TroubleLeftOut, trim_button_id }
import ./trimming { trim, trouble_left_out }
import ./words { grid_title }
import ../../src/setup

// The square that has been picked is in the address, so that a link can lead to it.
view GridScreen(
  id: Text,
  edit speed: Speed? = none,
  edit feed: Feed? = none,
  machine: Text? = none,
) at "/grids/{id}" in Shell {
  live board = await Server.grids.one(id, machine)
  live without_square = await Server.ratings.without_square(id)
  live all_machines = await Server.machines.list()
  live is_foreman = await Server.account.is_foreman()
  live picked = find_square(@board, @speed, @feed)

  var wants_whole = false
  live in_reach = trim(@board)
  live speeds_beyond = @board.speeds.size - @in_reach.speeds.size
  live feeds_beyond = @board.rows.size - @in_reach.rows.size
  live can_trim = @speeds_beyond > 0 or @feeds_beyond > 0
  live is_picked_beyond = @picked is some(square) and @board.choice.rules_out(square.setting)
  live is_trimmed = @can_trim and not @wants_whole and not @is_picked_beyond

  // Only the plot gets this. The rest needs the whole board, since a neighbor may be out of reach.
  live drawn = if @is_trimmed { @in_reach } else { @board }
  live has_squares = not @drawn.speeds.is_empty() and not @drawn.rows.is_empty()
  live trouble: List<Square> = if @is_trimmed { trouble_left_out(@board) } else { [] }

  task trim_for_each_machine {
    restart on machine
    @wants_whole = false
  }

  fn toggle_trim() {
    @wants_whole = @is_trimmed
    if @is_picked_beyond { pick(none) }
  }

  fn pick(setting: Setting?) {
    if setting != @picked?.setting { half_filled.discard() }
    (@speed, @feed) = (setting?.speed, setting?.feed)
  }

  fn close_panel(setting: Setting) {
    pick(none)
    is_left_out = @is_trimmed and @board.choice.rules_out(setting)
    Window.focus(if is_left_out { trim_button_id } else { square_id(setting) })
  }

  <title>{grid_title(@board.name)}</title>
  <main class="flow">
    <header>
      <hgroup>
        <h1>{@board.name.tool} <span class="muted">" in "</span> {@board.name.metal}</h1>
        if not @board.notes.is_blank() { <p class="notes">{@board.notes}</p> }
      </hgroup>
      if @is_foreman and @board.is_retired {
        <button on.click={await Server.setup.set_retired(id, false)}>"Put back in use"</button>
      }
      if @is_foreman {
        <a class="button" href={link("/grids/{id}/edit")}><Icon name={icons.pencil}/>"Edit grid"</a>
      }
    </header>
    <MachinePicker choice={@board.choice} all_machines={@all_machines}/>
    <div class="workbench">
      <Recommendation board={@board}/>
      <div class="plot">
        if @can_trim {
          <TrimBar
            speeds={@speeds_beyond}
            feeds={@feeds_beyond}
            trouble={@trouble.size}
            is_trimmed={@is_trimmed}
            on.toggle={toggle_trim()}
          />
        }
        if @has_squares {
          <Matrix
            board={@drawn}
            is_trimmed={@is_trimmed}
            selected={@picked?.setting}
            on.select={pick(value)}
          />
        } else {
          <p class="empty">"No square is within this machine's reach."</p>
        }
      </div>
      <div class="details">
        if @picked is some(square) {
          <SquarePanel
            key={square.setting}
            board={@board}
            square={square}
            all_machines={@all_machines}
            on.close={close_panel(square.setting)}
          />
        } else if @has_squares and @board.is_retired {
          <p class="muted">"Pick a square to see who rated it."</p>
        } else if @has_squares {
          <p class="muted">"Pick a square to rate it, or to see who has."</p>
        }

        // A half-filled rating has no form to come back to, if its square or its grid has gone.
        if @speed is not none and (@picked is none or @board.is_retired) { <drafts.UnsavedDrafts/> }
        if not @board.is_retired and not @board.choice.is_gone() {
          <LeadList board={@board} on.select={pick(value)}/>
        }
        <TroubleLeftOut squares={@trouble} on.select={pick(value)}/>
        if not @without_square.is_empty() {
          <section class="off-grid">
            <h2><Icon name={icons.triangle_alert}/>"Trouble at other settings"</h2>
            <p class="muted">
              "These ratings are for this tool and metal, at a speed or a feed that this grid lacks. They color no square, and the advice here doesn't allow for them."
            </p>
            <RatingList ratings={@without_square} grid_id={id} shows_settings={true}/>
          </section>
        }
      </div>
    </div>
  </main>
}

fn find_square(board: Board, speed: Speed?, feed: Feed?) -> Square? {
  square_at(board, Setting { speed: try speed, feed: try feed })
}
