// The harbor's day, which goes on changing while there's no signal. A query's `today` doesn't, so
// a form that dates what's typed asks here.
import time { Date }
import ../../share/harbor_time { HarborTime }

// It's none until the page's script has started.
var reckoned: Date? = none

var last_heard: HarborTime? = none

// How far the server's clock is ahead of the phone's. This goes by the phone's wall clock, since
// its monotonic one may stop while it sleeps.
var correction = 0s

// `fallback` is a query's `today`, which stands in until the page's script has started.
pub fn today(fallback: Date) -> Date { @reckoned else fallback }

// The day of a form's first figure, so that midnight doesn't change the day of what's been typed.
// Call it as each figure is typed, with what it returned the time before.
pub fn of_first_figure(so_far: Date?, fallback: Date) -> Date {
  catch_up()  // A phone that has just woken may not have run its timers.
  so_far else today(fallback)
}

// Keeps the day up to date from the server's latest answer. It never returns.
pub fn follow(heard: HarborTime) {
  @last_heard = heard
  if not (heard.now <= Clock.now() + @correction < heard.now + harbor_time.step) {
    @correction = heard.now - Clock.now()
  }

  loop {
    catch_up()
    await sleep(harbor_time.step)
  }
}

fn catch_up() { @reckoned = @last_heard?.day_at(Clock.now() + @correction) }
