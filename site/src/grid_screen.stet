// One tool in one metal.
import icons { Icon }
import ../../share/axes { Feed, Setting, Speed }
import ../../src/account
import ../../src/grids
import ../../src/machines
import ../../src/ratings
import ../../src/setup
import ./layout { Shell }
import ./lead_list { LeadList }
import ./machine_picker { MachinePicker }
import ./matrix { Matrix }
import ./picking { link }
import ./recommendation { Recommendation }
import ./selecting { SelectedSquare, square_selection }
import ./squares { square_id }
import ./trim_views { TrimBar, TroubleLeftOut, trim_button_id, trimmed_plot }
import ./trouble_off_grid { TroubleOffGrid }
import ./words { grid_title }

// The selected square is in the address, so that a link can lead to it.
view GridScreen(
  id: Text,
  edit speed: Speed? = none,
  edit feed: Feed? = none,
  machine: Text? = none,
) at "/grids/{id}" in Shell {
  live board = await Server.grids.one(id, machine)
  live without_square = await Server.ratings.without_square(id)
  live all_machines = await Server.machines.list()
  live is_foreman = await Server.account.is_foreman()
  live selection = square_selection(
    @board,
    @speed,
    @feed,
    on.change: (@speed, @feed) = (value?.speed, value?.feed),
  )

  live plot = trimmed_plot(
    @board,
    machine,
    @selection.setting,
    on.hide_selected: @selection.discard_and_select(none),
  )

  fn close_panel(setting: Setting) {
    @selection.discard_and_select(none)
    Window.focus(if @plot.leaves_out(setting) { trim_button_id } else { square_id(setting) })
  }

  <title>{grid_title(@board.name)}</title>
  <main class="flow">
    <header>
      <hgroup>
        <h1>{@board.name.tool} <span class="muted">" in "</span> {@board.name.metal}</h1>
        if not @board.notes.is_blank() { <p class="notes">{@board.notes}</p> }
      </hgroup>
      if @is_foreman and @board.is_retired {
        <button on.click={await Server.setup.set_retired(id, false)}>"Put back in use"</button>
      }
      if @is_foreman {
        <a class="button" href={link("/grids/{id}/edit")}><Icon name={icons.pencil}/>"Edit grid"</a>
      }
    </header>
    <MachinePicker choice={@board.choice} all_machines={@all_machines}/>
    <div class="workbench">
      <Recommendation board={@board}/>
      <div class="plot">
        <TrimBar plot={@plot}/>
        if @plot.has_squares {
          <Matrix
            board={@plot.drawn}
            is_trimmed={@plot.is_trimmed}
            selected={@selection.setting}
            on.select={@selection.discard_and_select(value)}
          />
        } else {
          <p class="empty">"No square is within this machine's reach."</p>
        }
      </div>
      <div class="details">
        <SelectedSquare
          selection={@selection}
          board={@board}
          all_machines={@all_machines}
          has_squares={@plot.has_squares}
          on.close={close_panel(value)}
        />
        if not @board.is_retired and not @board.choice.is_gone() {
          <LeadList board={@board} on.select={@selection.discard_and_select(value)}/>
        }
        <TroubleLeftOut squares={@plot.trouble} on.select={@selection.discard_and_select(value)}/>
        <TroubleOffGrid ratings={@without_square} grid_id={id}/>
      </div>
    </div>
  </main>
}
