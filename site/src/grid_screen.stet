// One tool in one metal.
import icons { Icon }
import ../../share/axes { Feed, Setting, Speed }
import ../../src/account
import ../../src/board { Board, Square }
import ../../src/grids
import ../../src/machines
import ../../src/ratings
import ./layout { Shell }
import ./lead_list { LeadList }
import ./machine_picker { MachinePicker }
import ./matrix { Matrix }
import ./picking { link }
import ./rating_list { RatingList }
import ./recommendation { Recommendation }
import ./square_panel { SquarePanel }
import ./squares { square_at, square_id }
import ./words { grid_title }
import ../../src/setup

// The square that has been picked is in the address, so that a link can lead to it.
view GridScreen(
  id: Text,
  edit speed: Speed? = none,
  edit feed: Feed? = none,
  machine: Text? = none,
) at "/grids/{id}" in Shell {
  live board = await Server.grids.one(id, machine)
  live without_square = await Server.ratings.without_square(id)
  live all_machines = await Server.machines.list()
  live is_foreman = await Server.account.is_foreman()
  live picked = find_square(@board, @speed, @feed)

  fn pick(setting: Setting) { (@speed, @feed) = (setting.speed, setting.feed) }

  fn close_panel(setting: Setting) {
    (@speed, @feed) = (none, none)
    Window.focus(square_id(setting))
  }

  <title>{grid_title(@board.name)}</title>
  <main class="flow">
    <header>
      <hgroup>
        <h1>{@board.name.tool} <span class="muted">" in "</span> {@board.name.metal}</h1>
        if not @board.notes.is_blank() { <p class="notes">{@board.notes}</p> }
      </hgroup>
      if @is_foreman and @board.is_retired {
        <button on.click={await Server.setup.set_retired(id, false)}>"Put back in use"</button>
      }
      if @is_foreman {
        <a class="button" href={link("/grids/{id}/edit")}><Icon name={icons.pencil}/>"Edit grid"</a>
      }
    </header>
    <MachinePicker choice={@board.choice} all_machines={@all_machines}/>
    <div class="workbench">
      <Recommendation board={@board}/>
      <div class="plot">
        <Matrix board={@board} selected={@picked?.setting} on.select={pick(value)}/>
      </div>
      <div class="details">
        if @picked is some(square) {
          <SquarePanel
            key={square.setting}
            board={@board}
            square={square}
            all_machines={@all_machines}
            machine_id={machine}
            on.close={close_panel(square.setting)}
          />
        } else if @board.is_retired {
          <p class="muted">"Pick a square to see who rated it."</p>
        } else {
          <p class="muted">"Pick a square to rate it, or to see who has."</p>
        }
        if not @board.is_retired and not @board.choice.is_gone() {
          <LeadList board={@board} on.select={pick(value)}/>
        }
        if not @without_square.is_empty() {
          <section class="off-grid">
            <h2><Icon name={icons.triangle_alert}/>"Trouble at other settings"</h2>
            <p class="muted">
              "These ratings are for this tool and metal, at a speed or a feed that this grid lacks. They color no square, and the advice here doesn't allow for them."
            </p>
            <RatingList ratings={@without_square} grid_id={id} shows_settings={true}/>
          </section>
        }
      </div>
    </div>
  </main>
}

fn find_square(board: Board, speed: Speed?, feed: Feed?) -> Square? {
  square_at(board, Setting { speed: try speed, feed: try feed })
}
