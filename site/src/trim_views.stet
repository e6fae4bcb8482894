// What a grid's screen says about the part that's beyond the picked machine's limits.
import icons { Icon }
import ../../share/axes { Setting }
import ../../src/board { Square }
import ./verdict_views { VerdictBadge }
import ./words { setting_text }

pub const trim_button_id: HtmlName = "trim-button"

// Some speeds or feeds are out of reach. `trouble` counts the squares in TroubleLeftOut.
pub view TrimBar(speeds: Int, feeds: Int, trouble: Int, is_trimmed: Bool, on.toggle) {
  <div class="trim-bar">
    <p>"{subject(speeds, feeds)} {if is_trimmed { "left out" } else { "out of reach" }}."</p>
    <button class="small" id={trim_button_id} on.click={on.toggle()}>
      if is_trimmed { "Show whole grid" } else { "Trim to this machine" }
    </button>
  </div>
  if trouble > 0 {
    <p class="trouble-count">
      "That includes {trouble.with_noun("rough or damaging square", "rough or damaging squares")}, listed below."
    </p>
  }
}

// As in "2 speeds and 1 feed are".
fn subject(speeds: Int, feeds: Int) -> Text {
  var counts = List<Text>()
  if speeds > 0 { counts.push(speeds.with_noun("speed", "speeds")) }
  if feeds > 0 { counts.push(feeds.with_noun("feed", "feeds")) }
  "{counts.join(" and ")} {if speeds + feeds == 1 { "is" } else { "are" }}"
}

pub view TroubleLeftOut(squares: List<Square>, on.select: Setting) {
  if not squares.is_empty() {
    <section class="left-out">
      <h2><Icon name={icons.triangle_alert}/>"Trouble out of reach"</h2>
      <p>"These squares are left out of the grid. Pick one to see its ratings."</p>
      <ul>
        for square in squares key square.setting {
          verdict = square.verdict else panic("a square with trouble has been rated")
          <li>
            <button class="link" on.click={on.select(square.setting)}>
              {setting_text(square.setting)}
            </button>
            <VerdictBadge verdict={verdict} is_standing={true}/>
          </li>
        }
      </ul>
    </section>
  }
}
