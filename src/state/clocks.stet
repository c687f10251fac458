// A bridge's clock only runs while it's connected, and a seat's only while it's in that room too.
part of state

// The machine's clock may be set back, but a bridge's never goes back.
pub fn Bridge.clock_at(self, now: Moment) -> Duration { @clock + max(now - @last_active, 0s) }

pub fn State.clock(self, seat: Seat) -> Duration { @presence(seat).clock }

pub fn State.tick(edit self, name: Str, now: Moment) {
  claim if (old self).keeps_audiences() { @keeps_audiences() }

  _ = @bridges.update(name, bridge => {
    bridge.clock = bridge.clock_at(now)
    bridge.last_active = now
  })
}

// Brings a seat's clock up to its bridge's. It stands still while the bridge is out of the room.
pub fn State.tick_seat(edit self, seat: Seat) {
  if not @is_present(seat) { return }
  clock = @bridge(seat.bridge).clock
  _ = @seats.update(seat, presence => { presence.clock = clock - presence.lag })
}
