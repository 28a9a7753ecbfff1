// The time in the harbor, which the page sets its own clock by.
import server/backend { Now, ServerZone, User }
import ../share/harbor_time { ClockChange, HarborTime }

export query tell(_user: User, now: Now, zone: ServerZone) -> HarborTime {
  HarborTime {
    now: now.round_down(harbor_time.step),
    offset: 1s * zone.offset_at(now).seconds,
    next_change: zone.next_change(now)
      .map(at => ClockChange { at, offset: 1s * zone.offset_at(at).seconds }),
  }
}
