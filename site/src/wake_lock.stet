// Keeps the screen on while the page is live, since a phone that locked would stop calling the
// pass. A browser may refuse, as when its battery is low, and the page then carries on without.
import browser

var lock: WakeLockSentinel? = none

pub action set_held(is_wanted: Bool) {
  queue if running

  if @lock.take() is some(held) {
    await held.release() catch _ {}
  }

  if is_wanted and window.supports("WakeLock") {
    @lock = await window.navigator.wake_lock.request() catch _ { none }
  }
}
