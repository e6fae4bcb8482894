// The fields of a grid's form, with a preview of the grid that they describe.
import editing { Draft }
import ../../share/axes { Axes, rate_text }
import ../../share/typed_steps
import ../../src/board { GridName }
import ../../src/setup { KnownNames, Setup }
import ./layout { Field }
import ./words { grid_title }

// A fixed name's field only locks while it matches, since the first rating may come in mid-edit.
pub view SetupFields(edit draft: Draft<Setup>, known: KnownNames, fixed_name: GridName? = none) {
  <div class="columns">
    <Field
      label="Tool"
      value={edit @draft.tool}
      list="tools"
      readonly={fixed_name?.tool == @draft.tool.text()}
      placeholder="Half-inch carbide end mill"
      required
    />
    <Field
      label="Metal"
      value={edit @draft.metal}
      list="metals"
      readonly={fixed_name?.metal == @draft.metal.text()}
      placeholder="6061 aluminum"
      required
    />
  </div>
  if fixed_name is some(name) {
    <p class="muted">"This grid has been rated, so it has to stay {grid_title(name)}."</p>
  }
  <datalist id="tools">
    for tool in known.tools { <option value={tool}></option> }
  </datalist>
  <datalist id="metals">
    for metal in known.metals { <option value={metal}></option> }
  </datalist>
  <Field
    label="Spindle speeds (RPM)"
    value={edit @draft.speeds}
    placeholder="2000 to 5000 by 500"
    required
  />
  <Field
    label="Feed rates (in/min)"
    value={edit @draft.feeds}
    placeholder="8, 10, 12.5, 15, 20"
    required
  />
  <p class="muted">
    "List them with commas, or write a run such as “10 to 40 by 5”. Go a step past what you'd use on each side, since an edge square is never recommended."
  </p>
  if typed_axes(@draft.speeds.text(), @draft.feeds.text()) is some(typed) {
    <Preview typed={typed}/>
  }
  <div>
    <label>
      "Setup notes"
      <textarea value={edit @draft.notes} placeholder="Machine, depth of cut, coolant"></textarea>
    </label>
  </div>
}

// Returns none until both can be read. What's wrong is explained when the form is sent.
fn typed_axes(speeds: Str, feeds: Str) -> Axes? {
  Axes { speeds: typed_steps.read_speeds(speeds), feeds: typed_steps.read_feeds(feeds) } catch _ {
    return none
  }
}

view Preview(typed: Axes) {
  live squares = typed.speeds.size * typed.feeds.size
  live inner = (typed.speeds.size - 2) * (typed.feeds.size - 2)

  <figure class="preview">
    <table>
      <tbody>
        for feed in typed.feeds.reversed() key feed.units {
          <tr>
            <th scope="row">{rate_text(feed)}</th>
            for speed in typed.speeds { <td></td> }
          </tr>
        }
      </tbody>
      <tfoot>
        <tr>
          <td></td>
          for speed in typed.speeds { <th scope="col">{speed.with_commas()}</th> }
        </tr>
      </tfoot>
    </table>
    <figcaption>"{@squares} squares, of which {@inner} could be recommended"</figcaption>
  </figure>
}
