// The offer to take back the latest roti.
import ../game
import ../pantry

pub view TakeBack() {
  <div class="take-back">
    if pantry.can_take_back {
      <button on.click={game.take_back()}>"Take back my last roti"</button>
    } else if pantry.contents.round_just_over() is not none and game.phase != :taken_back {
      <small>"Your last roti is in a report, so it stays."</small>
    }
  </div>
}
