// All that keeps a plan from being approved.
import ./approval { Review }
import ./remarks { obstacle_text }

pub view Obstacles(review: Review) {
  if not review.obstacles.is_empty() {
    <ul class="obstacles" aria-label="Obstacles">
      for at, obstacle in review.obstacles key at { <li>{obstacle_text(review, obstacle)}</li> }
    </ul>
  }
}
