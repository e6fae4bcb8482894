// The trouble for a grid's tool and metal that it has no square for.
import icons { Icon }
import ../../src/ratings { ShownRating }
import ./rating_list { RatingList }

pub view TroubleOffGrid(ratings: List<ShownRating>, grid_id: Text) {
  if not ratings.is_empty() {
    <section class="off-grid">
      <h2><Icon name={icons.triangle_alert}/>"Trouble at other settings"</h2>
      <p class="muted">
        "These ratings are for this tool and metal, at a speed or a feed that this grid lacks. They color no square, and the advice here doesn't allow for them."
      </p>
      <RatingList ratings={ratings} grid_id={grid_id} shows_settings={true}/>
    </section>
  }
}
