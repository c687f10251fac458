// Plays chat services against the hub's turns, and compares what their readers see with what was
// said.
import ./fates { Fate }
import ./inbound { Verdict }
import ./message { Edit, Id, Line }
import ./profile { Profile }
import ./protocol { Done, Failed }
import ./requests { revising, saying }
import ./state { Order, Place }

table Service | label: Str  | posts_as: Str | limit: Size | gives_ids: Bool | can_edit: Bool {
  irc         | `<{name}> ` | "bot"         | 22          | false           | true
  slack       | ""          | `{name}`      | 16          | true            | true
  telegram    | `{name}: `  | "bot"         | 40          | true            | true
  line        | `<{name}> ` | "bot"         | 30          | false           | false
}

// One name is part of another.
type Person = ann | bob | joann

table Phrase | text: Str {
  agree      | "+1"
  greet      | "大家好"
  ask        | "大家好，今晚七點誰能來開會？"
  laugh      | "哈哈哈哈哈哈哈哈哈哈哈哈哈哈哈"
  answer     | "ann can bring the tea and cups"
  nothing    | ""
}

type Event =
  | say(Service, Person, Phrase, reply_to: u8?)
  | revise(which: u8, Phrase)
  | obey(Service)    // The bridge carries out its order.
  | report(Service)  // The bridge reports the oldest line of an echo.
  | refuse(Service)  // The service won't take the order.
  | hello(Service, limit: Limit)
  | switch(Service)  // The bridge starts or stops listing all of a post's ids in `done`.
  | wait(Delay)
  | outage  // Every bridge is away for an hour.

// An order waits five seconds for an id, and an echo is awaited for five minutes.
table Delay | time: Duration {
  moment    | 2s
  pause     | 6s
  lull      | 290s
}

// How many messages the hub remembers.
table Memory | messages: Size {
  ample      | 50_000
  short      | 3
  shortest   | 1
}

// Each line is compared with every awaited post, so a long conversation takes too long to test.
type Events = List<Event> where it.size <= 80

type Limit = Size where 22 <= it <= 48

// `said` and `reply_to` are positions in World.said.
data Said { service: Service, id: Id, person: Person, text: Text, reply_to: Size? }

// A post, which has an id for each line that the service made of it.
data Visible {
  service: Service,
  said: Size,
  piece: Size,
  order: Int,  // The one that last wrote it.
  ids: List<Id> = [],
  quote: Text,
  body: Text,
}

// A line of an echo that's yet to be reported. Its age doesn't count an outage.
data Echo { service: Service, said: Size, line: Line, age: Duration = 0s }

// What each service does to every post.
type Fates = [Fate; 4]

data World {
  fates: Fates,
  memory: Memory,
  wants_quotes: Bool,
  quotes: Map<Service, Text> = Map(),  // What each service's latest order should quote.
  state: State = State {},
  now: Moment = Moment.epoch(),
  said: List<Said> = [],
  shown: List<Visible> = [],
  refused: List<Visible> = [],  // What a service wouldn't take, though it was within its limit.
  limits: Map<Service, Size> = Map(),
  echoes: List<Echo> = [],
  late: Set<(Service, Size)> = Set(),  // The messages that have had an echo five seconds late.
  left_out: List<(Service, Person, Text)> = [],  // What was cut from each shortened post.
  listers: Set<Service> = Set(),
  last_id: Int = 0,
}

fn World.new_id(edit self) -> Id {
  @last_id += 1
  "{@last_id}"
}

fn World.pending(self, service: Service) -> Order? { @state.orders.get(Seat.in_main(service.name)) }

fn World.send(edit self, service: Service, request: Request?) -> Verdict? {
  earlier = @pending(service)
  reply = take_turn(edit @state, service.name, request, @now, Limits { messages: @memory.messages })
  if @pending(service) != earlier and @pending(service) is some(order) {
    expect @fits(service, order)
    @quotes[service] = @quote_for(service, order.place)
  }

  if reply is some(:heard(heard)) { heard.verdict } else { none }
}

fn World.limit(self, service: Service) -> Size {
  @limits.get(service) else panic("it has said hello")
}

fn World.fits(self, service: Service, order: Order) -> Bool {
  (order.action.piece()?.text().size else 0) <= @limit(service)
}

// No phrase has an emoji or a run of spaces, and every service was there from the start.
fn World.quote_for(self, service: Service, place: Place) -> Text {
  which: Size = place.message - 1
  parent = @said[which].reply_to else return ""
  is_forgotten = parent < @state.last_message - @memory.messages
  if not @wants_quotes or place.piece > 0 or is_forgotten or @said[parent].text == "" { return "" }

  chars = @said[parent].text.char_list().map(c => "{c}")
  words = chars.first_items(20).join("") + if chars.size > 20 { "…" } else { "" }
  quote = "(re {@said[parent].person.name}: {words}) "
  if 2 * (@label(service, which) + quote).size > @limit(service) { "" } else { quote }
}

fn World.hello(edit self, service: Service, limit: Size) {
  profile = Profile {
    limit,
    unit: :bytes,
    label: service.label,
    posts_as: service.posts_as,
    is_shared: true,
    can_edit: service.can_edit,
    quotes_replies: @wants_quotes,
  }

  @limits[service] = limit
  _ = greet(edit @state, service.name, profile, @now)
}

// Whether a service has all of a message that it should, with nothing that the hub couldn't help.
fn World.is_intact(self, service: Service, which: Size) -> Bool {
  not @refused.any(it => it.service == service and it.said == which)
    and not @late.has((service, which))
    and @is_remembered(which)
}

fn World.is_remembered(self, which: Size) -> Bool { which >= @said.size - @memory.messages }

fn World.copies(self, service: Service, which: Size) -> List<Visible> {
  @shown.filter(shown => shown.service == service and shown.said == which)
}

// The ids by which a reader on `service` could point to something that was said.
fn World.ids_on(self, service: Service, which: Size) -> List<Id> {
  if @said[which].service == service { return [@said[which].id] }
  @copies(service, which).flat_map(shown => shown.ids)
}

fn World.label(self, service: Service, which: Size) -> Text {
  service.label.replace(`{name}`, @said[which].person.name)
}

// ## What people do

fn World.say(edit self, service: Service, person: Person, text: Str, reply_to: u8?) {
  // A service reports its lines in order, so earlier echoes come first.
  while @report(service) {}

  // Under a name that the bridge posts under, this could be a post's blank line (NOTES.md).
  if text == "" and service.label == "" { return }

  // And her name, followed by just what was cut from her post, looks like the rest of its echo.
  rest = text.strip_prefix("{person.name} ") else ""
  if service.label == "" and @left_out.has((service, person, copy rest)) { return }

  // So does a phrase that's next in a post of hers that was cut within its quote, or just after.
  is_next = @left_out.any(
    ((on, author, cut)) => on == service and author == person and cut.starts_with(text)
  )
  if @wants_quotes and service.label == "" and is_next { return }

  var line = Line { id: @new_id(), speaker: person.name, text }
  var parent: Size? = none
  if reply_to is some(choice) and not @said.is_empty() {
    ids = @ids_on(service, choice % @said.size)
    if not ids.is_empty() {
      parent = choice % @said.size
      line.reply_to = ids[choice / 4 % ids.size]
    }
  }

  verdict = @send(service, saying(line))
  @said.push(Said { service, id: line.id, person, text, reply_to: parent })

  // Under their own name, a person may say just what the bridge is about to post for them. They're
  // heard when it answers that order.
  if verdict != :relayed {
    expect service.label == "" and @pending(service) is not none
    _ = @obey(service)
  }

  // A reply waits for that answer too, if it could show that its parent was a person's line.
  if @state.deferred.size() > 0 {
    expect parent is some(which) and @said[which].service != service and @obey(service)
  }

  expect @state.last_message == @said.size
}

fn World.revise(edit self, which: Size, text: Str) {
  said = copy @said[which]
  if @is_remembered(which) { @said[which].text = text }
  verdict = @send(said.service, revising(Edit { id: said.id, text }))
  if not @is_remembered(which) {
    expect verdict == :unknown
    return
  }

  expect verdict == if said.text == text { Verdict.duplicate } else { :relayed }
}

// ## What bridges do

// A service never takes what's over its limit, as an order that was made before a hello may be.
fn World.obey(edit self, service: Service, refuses: Bool = false) -> Bool {
  if agenda.first(@state, service.name) is some((_, left)) and left <= 0s {
    _ = @send(service, none)
  }

  order = @pending(service) else return false
  which: Size = order.place.message - 1
  expect @said[which].service != service
  expect service.can_edit or order.action is :post(_, _, _)

  var post = Visible {
    service,
    said: which,
    piece: order.place.piece,
    order: order.number,
    quote: @quotes.get(service) else panic("it has had an order"),
    body: "",
  }

  if order.action.piece() is some(piece) {
    post.body = piece.text().strip_prefix(@label(service, which) + post.quote)
      else panic("the label or the quote is wrong")
  }

  if refuses or not @fits(service, order) {
    if @fits(service, order) { @refused.push(post) }
    _ = @send(service, :failed(Failed { order: order.number }))
    return true
  }

  var given: Id? = none, showing = List<Id>()
  match order.action {
    :post(_, poster, reply_to) => {
      expect poster == service.posts_as.replace(`{name}`, @said[which].person.name)
      @expect_right_parent(post, reply_to)
      given = @post(post, poster)
      showing = (@shown.last() else panic("it was just posted")).ids
    }
    :replace(_, ids) => showing = @replace(post, ids)
    :delete(ids) => @delete(service, which, ids)
  }

  done = if @listers.has(service) and not showing.is_empty() {
    Done { order: order.number, ids: showing }
  } else {
    Done { order: order.number, id: given }
  }

  _ = @send(service, :done(done))
  true
}

// A message's first post points to the start of its parent, and a later one only ever to the
// message.
fn World.expect_right_parent(self, post: Visible, reply_to: Id?) {
  own_ids = @ids_on(post.service, post.said)
  parent = @said[post.said].reply_to
  parent_ids = parent.map(which => @ids_on(post.service, which)) else []
  if reply_to is some(id) { expect own_ids.has(id) or parent_ids.has(id) }

  if not @is_intact(post.service, post.said) { return }
  if not own_ids.is_empty() {
    expect reply_to is none or reply_to == own_ids[0]
  } else if parent is none or @is_intact(post.service, parent else 0) {
    expect reply_to == parent_ids.first()
  }
}

// Returns the id that the bridge gives with its answer.
fn World.post(edit self, post: Visible, poster: Str) -> Id? {
  Visible { service, said: which, .. } = post
  body = post.quote + post.body
  fate = @fates[Int(service)]
  var ids = List<Id>()
  for text in fate.lines(@label(service, which).replace("<", "[").replace(">", "]"), body) {
    id = @new_id()
    ids.push(id)
    @echoes.push(Echo { service, said: which, line: Line { id, speaker: poster, text } })
  }

  // Only its id can tell a post from the rest of an earlier one of hers that goes on the same way.
  start = body.trim_start().char_list().first()
  person = @said[which].person
  needs_id = @left_out.any(
    ((on, author, rest)) => on == service and author == person and rest.char_list().first() == start
  )
  cut = fate.left_out(body)
  if not cut.is_blank() and not @listers.has(service) {
    @left_out.push((service, person, cut.trim_start()))
  }

  @shown.push(Visible { ..post, ids })
  if service.gives_ids or needs_id { ids[0] } else { none }
}

// An order may only ever name lines of its own message. Unless their ids came too late, it names
// all of a post's lines, in order. Returns the posts that it names.
fn World.named_by(self, service: Service, which: Size, ids: [Id]) -> List<Visible> {
  expect not ids.is_empty() and ids.all(id => @ids_on(service, which).has(id))

  var named = @copies(service, which).filter(shown => shown.ids.any(id => ids.has(id)))
  named.sort_by(shown => shown.piece)
  if not @late.has((service, which)) and @is_remembered(which) {
    expect named.flat_map(shown => shown.ids) == ids
  }

  named
}

// Returns the ids of the lines that then show the new text.
fn World.replace(edit self, post: Visible, ids: [Id]) -> List<Id> {
  named = @named_by(post.service, post.said, ids)
  if @is_intact(post.service, post.said) { expect named.map(it => it.piece) == [post.piece] }
  for edit shown in @shown {
    if named.has(shown) { shown = Visible { ..post, ids: shown.ids } }
  }

  verdict = @send(post.service, revising(Edit { id: ids[0], text: post.body }))
  expect verdict == :echo or (verdict == :unknown and not @is_remembered(post.said))
  named.flat_map(shown => shown.ids)
}

fn World.delete(edit self, service: Service, which: Size, ids: [Id]) {
  _ = @named_by(service, which, ids)
  for edit shown in @shown { shown.ids.retain(id => not ids.has(id)) }
  @shown.retain(shown => not shown.ids.is_empty())
}

fn World.report(edit self, service: Service) -> Bool {
  index = @echoes.find_where(echo => echo.service == service) else return false
  line = @echoes.remove(index).line
  expect @send(service, saying(line)) == :echo
  true
}

// An echo may be late, but a bridge reports it within the five minutes that it's awaited for.
fn World.wait(edit self, time: Duration) {
  while @echoes.first_where(echo => echo.age + time >= 5m)?.service is some(service) {
    _ = @report(service)
  }

  @now += time
  for edit echo in @echoes {
    echo.age += time
    if echo.age >= 5s { @late.add((echo.service, echo.said)) }
  }

  for service in Service.all { _ = @send(service, none) }
}

fn World.outage(edit self) {
  @now += 1h
  for (service, limit) in @limits.map((service, limit) => (service, limit)) {
    @hello(service, limit)
  }
}

// ## Conversations

fn World.apply(edit self, event: Event) {
  match event {
    :say(service, person, phrase, reply_to) => @say(service, person, phrase.text, reply_to)
    :revise(which, phrase) => if not @said.is_empty() { @revise(which % @said.size, phrase.text) }
    :obey(service) => _ = @obey(service)
    :report(service) => _ = @report(service)
    :refuse(service) => _ = @obey(service, refuses: true)
    :hello(service, limit) => @hello(service, limit + @quote_allowance())
    :switch(service) => if not @listers.add(service) { @listers.swap_remove(service) }
    :wait(delay) => @wait(delay.time)
    :outage => @outage()
  }
}

// With this added to its limit, a service has room for some phrases' quotes, and splits others.
fn World.quote_allowance(self) -> Size {
  if @wants_quotes { 26 } else { 0 }
}

// Lets the bridges work until there's nothing left to do. An edit may be waiting for the rest of a
// shortened echo, which takes five seconds.
fn World.settle(edit self) {
  loop {
    for service in Service.all {
      while @obey(service) or @report(service) {}
    }

    @wait(5s)
    if Service.all.all(service => @pending(service) is none) { return }
  }
}

// Whether a message's whole text can be read from the latest post of each piece, if what the
// service refused is counted too.
fn World.was_offered(self, service: Service, which: Size) -> Bool {
  var rests: List<Text> = [@said[which].text], piece = 0
  while not (rests.is_empty() or rests.has("")) {
    var offers = @refused.filter(it => (it.service, it.said, it.piece) == (service, which, piece))
    posts = @copies(service, which).filter(it => it.piece == piece)
    if posts.max_by(it => it.order) is some(latest) { offers.push(latest) }

    rests = rests.flat_map(rest => {
      offers
        .filter(offer => offer.body != "" and rest.starts_with(offer.body))
        .map(offer => copy rest[offer.body.size..])
    })

    rests.dedup()
    piece += 1
  }

  rests.has("")
}

fn expect_agreement_after(
  events: [Event],
  fates: Fates = [Fate.whole; 4],
  memory: Memory = :ample,
  wants_quotes: Bool = false,
) {
  var world = World { fates, memory, wants_quotes }
  for service in Service.all {
    world.hello(service, service.limit + world.quote_allowance())
  }

  for event in events { world.apply(event) }
  world.settle()

  expect world.state.last_message == world.said.size
  for which, said in world.said {
    for service in Service.all {
      copies = world.copies(service, which)
      if service == said.service {
        expect copies == []
        continue
      }

      if world.is_remembered(which) { expect world.was_offered(service, which) }
      if service.can_edit and world.is_intact(service, which) {
        expect copies.map(shown => shown.body).join("") == said.text
      }
    }
  }
}

test "in the end, every other service shows each message once, as edited, under its parent" (
  events: Events,
  fates: Fates,
) {
  expect_agreement_after(events, fates)
}

test "a hub that keeps forgetting stops every echo, and gets the rest right" (
  events: Events,
  fates: Fates,
  is_shortest: Bool,
) {
  expect_agreement_after(events, fates, if is_shortest { :shortest } else { :short })
}

test "with quotes, each reply shows its parent as it read then, and the rest is as right" (
  events: Events,
  fates: Fates,
  memory: Memory,
) {
  opening: List<Event> = [:say(:slack, :ann, :agree, none), :say(:slack, :bob, :ask, 0)]
  expect_agreement_after(opening + events, fates, memory, wants_quotes: true)
}

test "a parent that's forgotten while its reply waits isn't quoted" {
  expect_agreement_after(
    [:say(:slack, :ann, :agree, none), :say(:slack, :bob, :greet, 0)],
    memory: :shortest,
    wants_quotes: true,
  )
}

test "a message that grows again while its pieces are being deleted stays in order" {
  obey = Event.obey(:slack)
  expect_agreement_after([
    :say(:telegram, :ann, :ask, none),
    obey,
    obey,
    obey,
    :revise(0, :agree),
    obey,
    obey,
    :revise(0, :ask),
  ])
}

test "an edit names every line of a split post, though `done` gave only the first" {
  expect_agreement_after(
    [:say(:slack, :bob, :greet, none), :obey(:telegram), :revise(0, :answer)],
    [Fate.split(1, false); 4],
  )
}

test "one person's label isn't taken for a mark on the rest of another's post" {
  bob = Event.say(:telegram, :bob, :answer, none)
  expect_agreement_after([bob, :say(:slack, :joann, :answer, none), bob], [Fate.split(1, false); 4])
}
