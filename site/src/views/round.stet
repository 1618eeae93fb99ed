// How far the round has got. It's under the board, since on a phone the habits are far below.
import ../game
import ../pantry
import ../rules/vote { stack_size }
import ./reports { go_to_newest_report }

pub view Round() {
  <p id="round" role="status">
    if pantry.has_habit {
      if pantry.contents.round_just_over() is some(round) {
        <strong>"Round {round} is over. "</strong>
        <button class="link" on.click={go_to_newest_report()}>"Read its report"</button>
        ". "
      }
      if game.is_guided or pantry.contents.rolled > 0 {
        <span>
          "Round {pantry.contents.round()} is at {pantry.contents.rolled} of {stack_size}."
        </span>
      }
      if pantry.contents.rolled > 0 and not game.is_guided {
        <strong class="at-stake">" A freehand roti will end it, with no report."</strong>
      }
    }
  </p>
}
