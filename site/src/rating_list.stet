// Ratings as a grid's screen lists them, wherever they were given.
import widgets/relative_time { RelativeTime }
import ../../src/ratings { ShownRating }
import ./picking { link }
import ./verdict_views { VerdictBadge }
import ./withdrawing { WithdrawButton }
import ./words { setting_text }

pub view RatingList(ratings: List<ShownRating>, grid_id: Text, shows_settings: Bool = false) {
  <ul class="history" aria-label="Ratings" tabindex="-1">
    for rating in ratings {
      <li class.withdrawn={not rating.is_standing}>
        if shows_settings { <p class="setting">{setting_text(rating.setting)}</p> }
        <VerdictBadge verdict={rating.verdict} is_standing={rating.is_standing}/>
        if rating.may_withdraw { <WithdrawButton rating={rating}/> }
        if not rating.note.is_blank() { <p class="note">{rating.note}</p> }
        <small>
          <span class="author">{rating.author}</span>
          if rating.machine is some(machine) { <span class="machine">" on {machine}"</span> }
          " · "
          <RelativeTime at={rating.rated_at} is_past={true}/>
          if rating.grid_id != grid_id {
            " · "
            <a
              href={link(
                "/grids/{rating.grid_id}?speed={rating.setting.speed}&feed={rating.setting.feed}"
              )}
            >
              "From another grid"
            </a>
          }
        </small>
      </li>
    }
  </ul>
}
