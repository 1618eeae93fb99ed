// What the stack says about the player's hand.
import ../game
import ../paint/bread { Loaf }
import ../paint/griddle { Portrait }
import ../pantry
import ../rules/edge { Course, rim_of }
import ../rules/guide { habitual_errors }
import ../rules/habit { Tendency }
import ../rules/parts { scaled }
import ../rules/vote { stack_size, votes_needed }
import ../words { describe_pull, name_of }
import ./painting { Painting }

// A habit of a few percent is hard to see in a small picture.
const exaggeration = 2.0

live tries = pantry.contents.freehand.size

live portrait = Portrait {
  tries: pantry.contents.freehand.map(
    roti => rim_of(roti.edge.course, scaled(roti.edge.errors, exaggeration))
  ),
  habit: pantry.guide.map(guide => habitual_loaf(pantry.tendencies, guide.course)),
}

fn habitual_loaf(tendencies: [Tendency], course: Course) -> Loaf {
  errors = scaled(habitual_errors(tendencies, course), exaggeration)
  Loaf { bread: :roti, rim: rim_of(course, errors), seed: 3 }
}

live headline = if @tries < stack_size {
  "Roll {stack_size - @tries}{if @tries > 0 { " more" } else { "" }} to meet your habit"
} else if pantry.has_habit {
  "Your hand has a habit"
} else {
  "No habit so far. Keep rolling."
}

// On a phone, the board is out of sight from here.
fn switch_guide() {
  game.set_guided(not game.is_guided)
  Window.scroll_into_view("dough")
}

pub view Habits() {
  <section class="habits" aria-labelledby="habit-title">
    <header>
      <h2 id="habit-title" aria-live="polite">{@headline}</h2>
      if pantry.has_habit {
        <button class="primary" on.click={switch_guide()}>
          if game.is_guided { "Back to freehand" } else { "Try the bent guide" }
        </button>
      }
    </header>
    <div class="pictures">
      <figure>
        <Painting id="portrait" picture={:portrait(@portrait)} pixels={280} aria-hidden="true"/>
        <figcaption>
          if pantry.has_habit { "Your habit, doubled" } else { "Wobbles, doubled" }
        </figcaption>
      </figure>
      if pantry.guide is some(guide) {
        <figure>
          <Painting
            id="antidote"
            picture={:small_guide(rim_of(guide.course, scaled(guide.errors, exaggeration)))}
            pixels={280}
            aria-hidden="true"
          />
          <figcaption>"The guide, doubled"</figcaption>
        </figure>
      }
    </div>
    <ul>
      for tendency in pantry.tendencies key tendency.part { <Finding tendency={tendency}/> }
    </ul>
    <p class="advice">
      if game.is_guided {
        "You’re still scored against a true circle, so tracing the guide slowly won’t help. A strength is how much of a habit the guide bends against."
      } else {
        "A fault is a habit if it points the same way in {votes_needed(:oval)} of your last {stack_size} freehand rotis, or {votes_needed(:spiral)} for a spiral."
      }
    </p>
  </section>
}

view Finding(tendency: Tendency) {
  <li class.habit={tendency.habit is not none}>
    <b>{name_of(tendency.part)}</b>
    <span class="pips" aria-hidden="true">
      for place in 0..stack_size { <i class.agrees={place < tendency.votes}></i> }
    </span>
    <span class="tally">
      if @tries > 1 { "{tendency.votes} of {@tries} alike" }
    </span>
    if tendency.habit is some(pull) {
      <p>
        <span class="how">{describe_pull(tendency.part, pull)}</span>
        <span class="strength">"Strength {pantry.contents.strengths.of(tendency.part)}%"</span>
      </p>
    }
  </li>
}
