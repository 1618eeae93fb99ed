// The score of the roti that's being looked at.
import ../game
import ../rules/parts { size_of }
import ../rules/score { score_of }
import ../serving
import ../words { percent, remark_on }

pub view Scorecard() {
  <section class="scorecard" aria-label="Score" aria-live="polite" aria-atomic="true">
    if serving.served is some(dish) {
      score = score_of(dish.edge())
      <p class="score"><b>"{score}"</b> <small>"out of 100"</small></p>
      <div>
        <h2>
          if dish is :example(_) { "That’s an example. Your turn." } else { {remark_on(score)} }
        </h2>
        <p>
          "Its edge typically misses the circle by {percent(size_of(dish.edge().errors))} of the radius."
        </p>
      </div>
    } else {
      <p class="score empty-score" aria-hidden="true"><b>"?"</b> <small>"out of 100"</small></p>
      <div>
        <h2>"How round can you roll?"</h2>
        <p>"Every wobble is a mix of five faults, and each bakes its own bread."</p>
      </div>
    }
  </section>
}
