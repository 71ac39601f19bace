// Where the replay has got to, and whether it's running.
import ../frames { Ticker }

const speed = 2.5

pub helper playhead(length: Int) {
  pub var is_running = not Window.matches_media("(prefers-reduced-motion: reduce)")
  pub var at = if @is_running { 0 } else { length }

  pub fn seek(ms: Int) {
    @at = ms.clamp(0, length)
    @is_running = false
  }

  pub fn toggle() {
    if @at == length { @at = 0 }
    @is_running = not @is_running
  }

  task run_on {
    run while @is_running

    var ticker = Ticker()
    while @at < length {
      now = await Window.next_frame()
      @at = min(@at + ticker.step(now, speed), length)
    }

    @is_running = false
  }
}
