// Calls `show` on each frame with a share that eases from 0 to 1. Someone who has asked for less
// motion is taken straight to the end.
pub fn animate(length: Duration, show: fn(F64)) {
  if not Window.matches_media("(prefers-reduced-motion: reduce)") {
    began = await Window.next_frame()
    loop {
      share = (await Window.next_frame() - began) / F64(length.ms())
      if share >= 1.0 { break }
      show(share * share * (3.0 - 2.0 * share))
    }
  }

  show(1.0)
}
