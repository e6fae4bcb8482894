// A grid on the first screen: a small picture of it, and what it recommends.
import icons { Icon }
import ../../share/axes { Setting }
import ../../share/reach { Choice }
import ../../src/summary { Summary }
import ./machine_picker { NotYetRun }
import ./picking { link }
import ./words { feed_text, grid_title, setting_text }

pub view GridCard(grid: Summary, choice: Choice) {
  live tiles = grid.tiles.flat_map(row => row)
  live tried = @tiles.count(tile => tile is not :untried)

  <li class="card grid-card">
    <Thumbnail grid={grid} choice={choice}/>
    <div class="names">
      <h2>
        <a href={link("/grids/{grid.name.id}")} aria-label={grid_title(grid.name)}>
          {grid.name.tool}
        </a>
      </h2>
      <p>{grid.name.metal}</p>
      <small>"{@tried} of {@tiles.size} squares tried"</small>
    </div>
    <div class="advice">
      if grid.recommended is some(best) {
        <p class="best"><Icon name={icons.star}/>{setting_text(best)}</p>
        if grid.is_not_yet_run { <NotYetRun/> }
      } else {
        <p class="muted">{no_advice_text(grid.is_retired, choice)}</p>
      }
      if grid.first_lead is some(lead) {
        <p class="lead">
          <Icon name={icons.flask_conical}/>
          "{lead.to_try.size.with_noun("more clean run", "more clean runs")} would allow {feed_text(lead.target.feed)}"
        </p>
      }
    </div>
  </li>
}

table no_advice_text(is_retired: Bool, choice: Choice) -> Str {
  true  | _           => "Retired"
  false | :whole_shop => "No recommendation yet"
  false | :machine(_) => "No recommendation for this machine"
  false | _           => "No advice"
}

view Thumbnail(grid: Summary, choice: Choice) {
  live tiles = grid.tiles

  <svg class="thumbnail" viewBox="0 0 {@tiles[0].size * 10} {@tiles.size * 10}" aria-hidden="true">
    for y, row in @tiles key y {
      for x, tile in row key x {
        <rect class="is-{tile.name}" x={x * 10} y={y * 10} width="9" height="9" rx="1.5"/>
        if choice.rules_out(Setting { speed: grid.speeds[x], feed: grid.feeds[y] }) {
          <path class="out-of-reach" d="M{x * 10 + 1} {y * 10 + 8}l7 -7"/>
        }
      }
    }
  </svg>
}
