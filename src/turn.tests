// Plays chat services against the hub's turns, and compares what their readers see with what was
// said.
import ./fates { Fate }
import ./inbound { Verdict }
import ./message { Edit, Id, Line }
import ./profile { Profile }
import ./protocol { Done }
import ./state { Order }

table Service | label: Str  | posts_as: Str | limit: Size | gives_ids: Bool {
  irc         | `<{name}> ` | "bot"         | 22          | false
  slack       | ""          | `{name}`      | 16          | true
  telegram    | `{name}: `  | "bot"         | 40          | true
}

// One name is part of another.
type Person = ann | bob | joann

table Phrase | text: Str {
  agree      | "+1"
  greet      | "大家好"
  ask        | "大家好，今晚七點誰能來開會？"
  laugh      | "哈哈哈哈哈哈哈哈哈哈哈哈哈哈哈"
  answer     | "ann can bring the tea and cups"
}

type Event =
  | say(Service, Person, Phrase, reply_to: u8?)
  | revise(which: u8, Phrase)
  | obey(Service)    // The bridge carries out its order.
  | report(Service)  // The bridge reports the oldest line of an echo.

// `said` and `reply_to` are positions in World.said.
data Said { service: Service, id: Id, person: Person, text: Text, reply_to: Size? }

// A post, which has an id for each line that the service made of it.
data Visible { service: Service, ids: List<Id>, body: Text, said: Size, reply_to: Id? }

// What each service does to every post.
type Fates = [Fate; 3]

data World {
  fates: Fates,
  state: State = State {},
  now: Moment = Moment.epoch(),
  said: List<Said> = [],
  shown: List<Visible> = [],
  echoes: List<(Service, Line)> = [],
  left_out: List<(Service, Text)> = [],  // What was cut from each post that was shortened.
  last_id: Int = 0,
}

fn World.new_id(edit self) -> Id {
  @last_id += 1
  "{@last_id}"
}

fn World.send(edit self, service: Service, request: Request?) -> Verdict? {
  reply = take_turn(edit @state, service.name, request, @now)
  if reply is some(:heard(heard)) { heard.verdict } else { none }
}

fn World.hello(edit self, service: Service) {
  profile = Profile {
    limit: service.limit,
    unit: :bytes,
    label: service.label,
    posts_as: service.posts_as,
    is_shared: true,
  }

  _ = @state.greet(service.name, profile, @now)
}

fn World.copies(self, service: Service, which: Size) -> List<Visible> {
  @shown.filter(shown => shown.service == service and shown.said == which)
}

// The ids by which a reader on `service` could point to something that was said.
fn World.ids_on(self, service: Service, which: Size) -> List<Id> {
  if @said[which].service == service { return [@said[which].id] }
  @copies(service, which).flat_map(shown => shown.ids)
}

fn World.label(self, service: Service, which: Size) -> Text {
  service.label.replace(`{name}`, @said[which].person.name)
}

// ## What people do

fn World.say(edit self, service: Service, person: Person, text: Str, reply_to: u8?) {
  // A service reports its lines in order, so earlier echoes come first.
  while @report(service) {}

  var line = Line { id: @new_id(), speaker: person.name, text }
  var parent: Size? = none
  if reply_to is some(choice) and not @said.is_empty() {
    ids = @ids_on(service, choice % @said.size)
    if not ids.is_empty() {
      parent = choice % @said.size
      line.reply_to = ids[choice / 4 % ids.size]
    }
  }

  verdict = @send(service, :message(line))
  @said.push(Said { service, id: line.id, person, text, reply_to: parent })

  // Under their own name, a person may say just what the bridge is about to post for them. They're
  // heard when it gives that post's id.
  if verdict != :relayed {
    expect service.label == "" and @state.bridge(service.name).pending is not none
    _ = @obey(service)
  }

  expect @state.last_message == @said.size
}

fn World.revise(edit self, which: Size, text: Str) {
  said = copy @said[which]
  verdict = @send(said.service, :revise(Edit { id: said.id, text }))
  expect verdict == if said.text == text { Verdict.duplicate } else { :relayed }
  @said[which].text = text
}

// ## What bridges do

fn World.obey(edit self, service: Service) -> Bool {
  if @state.bridge(service.name).pending is none { _ = @send(service, none) }
  order = @state.bridge(service.name).pending else return false
  which: Size = order.place.message - 1
  expect @said[which].service != service

  var body = ""
  if order.action.piece() is some(piece) {
    expect piece.text().size <= service.limit
    body = piece.text().strip_prefix(@label(service, which)) else panic("a piece has no label")
  }

  var given: Id? = none
  match order.action {
    :post(_, poster, reply_to) => given = @post(service, which, poster, body, reply_to)
    :replace(_, ids) => @replace(service, which, ids, body)
    :delete(ids) => @delete(service, which, ids)
  }

  _ = @send(service, :done(Done { order: order.number, id: given }))
  true
}

// Returns the id that the bridge gives with its answer.
fn World.post(
  edit self,
  service: Service,
  which: Size,
  poster: Str,
  body: Str,
  reply_to: Id?,
) -> Id? {
  expect poster == service.posts_as.replace(`{name}`, @said[which].person.name)

  fate = @fates[Int(service)]
  var ids = List<Id>()
  for text in fate.lines(@label(service, which).replace("<", "[").replace(">", "]"), body) {
    id = @new_id()
    ids.push(id)
    @echoes.push((service, Line { id, speaker: poster, text }))
  }

  // Only its id can tell a post from the rest of an earlier one that goes on with the same words.
  start = body.trim_start().char_list().first()
  needs_id = @left_out.any(((on, rest)) => on == service and rest.char_list().first() == start)
  cut = fate.left_out(body)
  if not cut.is_blank() { @left_out.push((service, cut.trim_start())) }

  @shown.push(Visible { service, ids, body, said: which, reply_to })
  if service.gives_ids or needs_id { ids[0] } else { none }
}

// An edit has to name every line of one post of its own message, and nothing else.
fn World.replace(edit self, service: Service, which: Size, ids: [Id], body: Str) {
  at = @shown.find_where(shown => shown.ids.has(ids[0])) else panic("there's no such post")
  expect (@shown[at].service, @shown[at].said) == (service, which)
  expect @shown[at].ids == ids
  @shown[at].body = body
  expect @send(service, :revise(Edit { id: ids[0], text: body })) == :echo
}

fn World.delete(edit self, service: Service, which: Size, ids: [Id]) {
  expect @copies(service, which).filter(shown => ids.has(shown.ids[0])).flat_map(it => it.ids)
    == ids
  @shown.retain(shown => not ids.has(shown.ids[0]))
}

fn World.report(edit self, service: Service) -> Bool {
  index = @echoes.find_where(echo => echo.0 == service) else return false
  line = @echoes.remove(index).1
  expect @send(service, :message(line)) == :echo
  true
}

// ## Conversations

fn World.apply(edit self, event: Event) {
  match event {
    :say(service, person, phrase, reply_to) => @say(service, person, phrase.text, reply_to)
    :revise(which, phrase) => if not @said.is_empty() { @revise(which % @said.size, phrase.text) }
    :obey(service) => _ = @obey(service)
    :report(service) => _ = @report(service)
  }
}

// Lets the bridges work until there's nothing left to do. An edit may be waiting for the rest of a
// shortened echo, which takes five seconds.
fn World.settle(edit self) {
  loop {
    for service in Service.all {
      while @obey(service) or @report(service) {}
    }

    @now += 5s
    for service in Service.all { _ = @send(service, none) }
    if Service.all.all(service => @state.bridge(service.name).pending is none) { return }
  }
}

fn expect_agreement_after(events: [Event], fates: Fates = [Fate.whole; 3]) {
  var world = World { fates }
  for service in Service.all { world.hello(service) }
  for event in events { world.apply(event) }
  world.settle()

  expect world.state.last_message == world.said.size
  for which, said in world.said {
    for service in Service.all {
      copies = world.copies(service, which)
      if service == said.service {
        expect copies == []
        continue
      }

      expect copies.map(shown => shown.body).join("") == said.text
      expect copies[0].reply_to == said.reply_to.map(parent => world.ids_on(service, parent)[0])
    }
  }
}

test "in the end, every other service shows each message once, as edited, under its parent" (
  events: List<Event>,
  fates: Fates,
) {
  expect_agreement_after(events, fates)
}

test "a message that grows again while its pieces are being deleted stays in order" {
  obey = Event.obey(:slack)
  expect_agreement_after([
    :say(:telegram, :ann, :ask, none),
    obey,
    obey,
    obey,
    :revise(0, :agree),
    obey,
    obey,
    :revise(0, :ask),
  ])
}

test "an edit names every line of a split post, though `done` gave only the first" {
  expect_agreement_after(
    [:say(:slack, :bob, :greet, none), :obey(:telegram), :revise(0, :answer)],
    [Fate.split(1, false); 3],
  )
}
