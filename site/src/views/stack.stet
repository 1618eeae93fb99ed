// The latest rotis, in a row.
import ../game
import ../paint/bread { Loaf }
import ../pantry
import ../rules/edge { rim_of }
import ../rules/kitchen { Roti, average_score }
import ../rules/score { score_of }
import ../rules/vote { stack_size }
import ../serving
import ./painting { Painting }

pub view Stack() {
  live rotis = if game.is_guided { pantry.contents.guided } else { pantry.contents.freehand }

  <section aria-labelledby="stack-title">
    <header>
      <h2 id="stack-title">
        if game.is_guided { "With the guide" } else { "Your stack" }
      </h2>
      <p class="figures">
        if average_score(@rotis) is some(average) { <span>"Average " <b>"{average}"</b></span> }
        if game.is_guided and average_score(pantry.contents.freehand) is some(average) {
          <span>"Freehand " <b>"{average}"</b></span>
        }
        if pantry.contents.made > 0 { <span>"Best ever " <b>"{pantry.contents.best}"</b></span> }
      </p>
    </header>
    <div class="rotis">
      for roti in @rotis { <Thumbnail roti={roti}/> }
      for place in @rotis.size..stack_size {
        <div class="vacant" aria-hidden="true">"{place + 1}"</div>
      }
    </div>
  </section>
}

view Thumbnail(roti: Roti) {
  live score = score_of(roti.edge)
  live loaf = Loaf {
    bread: :roti,
    rim: rim_of(roti.edge.course, roti.edge.errors),
    seed: roti.number,
  }

  <button
    class="roti plain"
    aria-label="Roti {roti.number}, which scored {@score}"
    aria-current={serving.is_served(roti)}
    on.click={game.look_back_at(roti)}
  >
    <Painting picture={:thumbnail(@loaf)} pixels={160} aria-hidden="true"/>
    <span>"{@score}"</span>
  </button>
}
