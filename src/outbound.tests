// Plays three chat services against the rules, and compares what their readers see with what was
// said.
import ./message { Edit, Line }
import ./profile { Profile }

table Service | label: Str  | posts_as: Str | limit: Size | gives_ids: Bool {
  irc         | `<{name}> ` | "bot"         | 22          | false
  slack       | ""          | `{name}`      | 16          | true
  telegram    | `{name}: `  | "bot"         | 40          | true
}

table Phrase | text: Str {
  agree      | "+1"
  greet      | "大家好"
  ask        | "大家好，今晚七點誰能來開會？"
  laugh      | "哈哈哈哈哈哈哈哈哈哈哈哈哈哈哈"
}

type Event =
  | say(Service, Phrase, reply_to: u8?)
  | revise(which: u8, Phrase)
  | obey(Service)    // The bridge carries out its order.
  | report(Service)  // The bridge reports its oldest echo.

// `said` and `reply_to` are positions in World.said.
data Said { service: Service, id: Text, text: Text, reply_to: Size? }
data Visible { service: Service, id: Text, text: Text, said: Size, reply_to: Text? }

data World {
  state: State = State {},
  said: List<Said> = [],
  shown: List<Visible> = [],
  echoes: List<(Service, Line)> = [],
  last_id: Int = 0,
}

fn World.new_id(edit self) -> Text {
  @last_id += 1
  "{@last_id}"
}

// The id by which a reader on `service` would point to something that was said, once the hub knows
// it.
fn World.id_on(self, service: Service, which: Size) -> Text? {
  if @said[which].service == service { return @said[which].id }
  @shown.first_where(shown => shown.service == service and shown.said == which)?.id
}

fn World.say(edit self, service: Service, text: Str, reply_to: Size?) {
  // A service reports its lines in order, so earlier echoes come first.
  while @report(service) {}

  parent_id = if reply_to is some(which) { @id_on(service, which) } else { none }
  line = Line { id: @new_id(), speaker: "ann", text, reply_to: parent_id }
  expect inbound.hear(edit @state, service.name, line) == :relayed
  @said.push(Said {
    service,
    id: line.id,
    text,
    reply_to: if parent_id is none { none } else { reply_to },
  })
}

fn World.obey(edit self, service: Service) -> Bool {
  advance(edit @state, service.name)
  order = @state.bridge(service.name).pending else return false
  if order.action.piece() is some(piece) { expect piece.text().size <= service.limit }

  var given: Id? = none
  match order.action {
    :post(piece, poster, reply_to) => {
      id = @new_id()
      @shown.push(Visible {
        service,
        id,
        text: piece.text(),
        said: order.place.message - 1,
        reply_to,
      })

      @echoes.push(
        (service, Line { id, speaker: poster, text: piece.text().replace("<ann>", "[ann]") })
      )
      if service.gives_ids { given = id }
    }
    :replace(piece, ids) => {
      expect ids.size == 1
      edit shown = @shown.first_where(it => it.id == ids[0]) else panic("no such post")
      shown.text = piece.text()
      expect inbound.hear_edit(edit @state, service.name, Edit { id: ids[0], text: piece.text() })
        == :echo
    }
    :delete(ids) => @shown.retain(shown => not ids.has(shown.id))
  }

  confirm(edit @state, service.name, order.number, given)
  true
}

fn World.report(edit self, service: Service) -> Bool {
  index = @echoes.find_where(echo => echo.0 == service) else return false
  expect inbound.hear(edit @state, service.name, @echoes.remove(index).1) == :echo
  true
}

fn World.apply(edit self, event: Event) {
  match event {
    :say(service, phrase, reply_to) => {
      parent = if @said.is_empty() { none } else { reply_to.map(n => Size(n % @said.size)) }
      @say(service, phrase.text, parent)
    }
    :revise(which, phrase) => if not @said.is_empty() {
      edit said = @said[which % @said.size]
      said.text = phrase.text
      _ = inbound.hear_edit(edit @state, said.service.name, Edit { id: said.id, text: said.text })
    }
    :obey(service) => _ = @obey(service)
    :report(service) => _ = @report(service)
  }
}

fn expect_agreement_after(events: [Event]) {
  var world = World {}
  for service in Service.all {
    profile = Profile {
      limit: service.limit,
      unit: :bytes,
      label: service.label,
      posts_as: service.posts_as,
      is_shared: true,
    }

    _ = world.state.greet(service.name, profile, Moment.epoch())
  }

  for event in events { world.apply(event) }
  for service in Service.all {
    while world.obey(service) or world.report(service) {}
  }

  for which, said in world.said {
    for service in Service.all {
      copies = world.shown.filter(shown => shown.service == service and shown.said == which)
      if service == said.service {
        expect copies == []
        continue
      }

      label = service.label.replace(`{name}`, "ann")
      expect copies.all(shown => shown.text.starts_with(label))
      expect copies.map(shown => shown.text[label.size..]).join("") == said.text
      expect copies[0].reply_to
        == said.reply_to.map(parent => world.id_on(service, parent) else "missing")
    }
  }
}

test "in the end, every other service shows each message once, as edited, under its parent" (
  events: List<Event>,
) {
  expect_agreement_after(events)
}

test "a message that grows again while its pieces are being deleted stays in order" {
  obey = Event.obey(:slack)
  expect_agreement_after([
    :say(:telegram, :ask, none),
    obey,
    obey,
    obey,
    :revise(0, :agree),
    obey,
    obey,
    :revise(0, :ask),
  ])
}
