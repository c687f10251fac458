// Maps each service's ids to the pieces of messages that they stand for.
part of state

// The piece that an id stands for on a bridge's service, unless that post has been deleted.
pub spec fn State.place_of(self, seat: Seat, id: Str) -> Place? {
  link = try @links.row((seat, id))
  if link.role is :deleted { none } else { link.place }
}

// Returns the ids that one piece has on a bridge's service, in order.
pub fn State.ids_at(self, seat: Seat, place: Place) -> List<Id> {
  claim every id: Id { result.has(id) == (@place_of(seat, id) == place) }

  var ids = List<Id>()
  rows = @links.all_by(it => it.place).under((seat, place.message, place.piece)).to_list()
  prove every (key, link) in rows { @links.row(key) is some(found) and identical(found, link) }
  prove every (key, link) in rows { key.0 == seat and link.place == place }
  for at, (key, link) in rows {
    invariant every id in ids { @place_of(seat, id) == place }
    invariant every i in 0..at { rows[i].1.role is :deleted or ids.has(rows[i].0.1) }

    if link.role is not :deleted { ids.push(key.1) }
  }

  ids
}

// Returns the id that a reply to a message should name on this bridge.
pub fn State.id_to_reply_to(self, seat: Seat, number: MessageNumber) -> Id? {
  claim if result is some(id) { @place_of(seat, id)?.message == number }
  claim if result is none {
    every id: Id { @place_of(seat, id)?.message != number }
  }

  for row in @links.all_by(it => it.place).under((seat, number)) {
    if row.value().role is not :deleted { return row.key().1 }
  }

  none
}

// Records that `id` is the hub's own post. An original is never taken for one.
pub fn State.link_copy(edit self, seat: Seat, id: Id, place: Place) {
  claim @links.row((seat, id)) is some(link) and (link.place == place or link.role is :original)

  if @links.get((seat, id)) is some(known) and (known.place == place or known.role is :original) {
    return
  }

  lines = @links.all_by(it => it.place).under((seat, place.message, place.piece))
  rank = if lines.reversed().limit(1).values() is [last] { last.rank + 1 } else { 0 }
  @links.put((seat, id), Link { place, role: :hub_copy, rank })
}

pub spec fn State.is_copy_or_original(self, seat: Seat, id: Str, place: Place) -> Bool {
  @place_of(seat, id) == place or @links.row((seat, id))?.role == :original
}

// Records that these ids are the hub's own posts, in this order. An original stays one.
pub fn State.link_all(edit self, seat: Seat, ids: [Id], place: Place) {
  claim @spares_others(old self, seat)
  claim every id in ids { @is_copy_or_original(seat, id, place) }
  claim every id: Id {
    if not ids.has(id) or (old self).links.row((seat, id))?.role == :original {
      @links.row((seat, id)) == (old self).links.row((seat, id))
    }
  }

  for id in ids {
    // A new link goes last.
    if @links.get((seat, id))?.role != :original { @links.remove((seat, id)) }
    @link_copy(seat, id, place)
  }
}

pub fn State.mark_deleted(edit self, seat: Seat, ids: [Id]) {
  claim @spares_others(old self, seat)
  claim every key: (Seat, Text) {
    (@links.row(key) is none) == ((old self).links.row(key) is none)
  }

  for id in ids {
    _ = @links.update((seat, id), link => { link.role = :deleted })
  }
}
