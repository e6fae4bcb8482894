// The shop's machines, and what each can run.
import fields
import icons { Icon }
import extra/data_table { Column }
import ../../share/axes { Feed }
import ../../share/reach { ShownMachine }
import ../../src/account
import ../../src/machines
import ./layout { Shell }
import ./picking { link }
import ./words { feed_text, speeds_text }

data Line { id: Text, name: Text, speeds: Text, top_feed: Feed, is_retired: Bool }

Line is fields.Fields

fn line_for(machine: ShownMachine) -> Line {
  Line {
    id: machine.id,
    name: machine.name,
    speeds: speeds_text(machine.limits),
    top_feed: machine.limits.top_feed,
    is_retired: machine.is_retired,
  }
}

fn columns(is_foreman: Bool) -> List<Column> {
  var shown: List<Column> = [
    data_table.column("name", "Machine"),
    data_table.column("speeds", "Spindle speeds", sortable: false),
    data_table.column("top_feed", "Top feed", numeric: true),
  ]
  if is_foreman { shown.push(data_table.actions_column("Actions", width: 100)) }
  shown
}

view MachinesScreen() at "/machines" in Shell {
  live all_machines = await Server.machines.list()
  live is_foreman = await Server.account.is_foreman()
  live lines = @all_machines.map(machine => line_for(machine))
  live table = data_table.table(@lines, line => line.id, columns(@is_foreman), is_paged: false)

  <title>"Machines"</title>
  <main class="flow">
    <header>
      <hgroup>
        <h1>"Machines"</h1>
        <p>"Pick one of these on a grid or the wall chart, to get advice that it can run."</p>
      </hgroup>
      if @is_foreman {
        <a class="button primary" href={link("/new-machine")}>
          <Icon name={icons.plus}/>"New machine"
        </a>
      }
    </header>
    <data_table.Table table={@table} label="The shop's machines" empty="No machines yet.">
      view cell(line, field) {
        match field {
          "name" => {
            <span class="name">{line.name}</span>
            if line.is_retired { <span class="badge">"Retired"</span> }
          }
          "speeds" => "{line.speeds}"
          "top_feed" => "{feed_text(line.top_feed)}"
          else => <a
            class="button small"
            href={link("/machines/{line.id}/edit")}
            aria-label="Edit {line.name}"
          >
            "Edit"
          </a>
        }
      }
    </data_table.Table>
  </main>
}
