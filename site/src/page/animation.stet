// Calls `show` on each frame with the share of the time that has gone, and lastly with exactly 1.
// Someone who has asked for less motion just gets the end.
pub fn play(time: Duration, show: fn(F64)) {
  if not Window.matches_media("(prefers-reduced-motion: reduce)") {
    start = await Window.next_frame()
    loop {
      share = (await Window.next_frame() - start) / F64(time.ms())
      if share >= 1.0 { break }
      show(share)
    }
  }

  show(1.0)
}
