// The state that all connections share: the rooms, and what each guest has yet to be sent. A change
// runs on a draft, so one that's refused or panics leaves everything as it was.
import shared_state { SharedState, Table, Tx, Visitor }
import tasks
import ./commands { Command }
import ./game { Seeds }
import ./help
import ./letters { GuestId, Mail }
import ./outbox { Outbox, Parcel }
import ./pacing { Occasion }
import ./refusals { Refusal }
import ./room { Cue, Room }
import ./seats { Seat, Wish }
import ./silence { Silence }

const output_added = tasks.Notify.new()
const silence_warning = "! You have been silent for 25 minutes. Say look within 5 more to stay.\n"
const dismissal = "! You have been silent for too long. Good night.\n"

pub shared port Shared = SharedState<Hall>

data Place { room: Text, seat: Seat }
data Guest { silence: Silence, outbox: Outbox, place: Place? = none }

fn Guest.is_due(self, now: MonotonicTime) -> Bool { @silence.is_due(now) or @outbox.is_due(now) }

fn Guest.begin_dance(edit self, now: MonotonicTime) {
  @silence = Silence.new(now)
  @outbox.allow_for_dance(now)
}

// A room lasts only while a person is in it, so the listener's limit on connections bounds both
// tables.
pub type Hall {
  beat_time: Duration,
  guests: Table<GuestId, Guest> = Table(),
  rooms: Table<Text, Room> = Table(),
  arrivals: Int = 0,
}

fn Hall.visit_tables(edit self, edit visitor: Visitor) {
  @guests.visit(edit visitor)
  @rooms.visit(edit visitor)
}

pub fn new(beat_time: Duration) -> SharedState<Hall> {
  shared_state.new(Hall { beat_time }, Hall.visit_tables)
}

// Wakes a guest's task when there's something in its outbox, or its silence or held news is due.
pub fn doorbell(guest: GuestId) -> tasks.Notify { output_added.derive(Int(guest)) }

pub fn Hall.arrive(edit self) -> GuestId {
  @arrivals += 1
  guest = GuestId(@arrivals)
  now = Clock.monotonic()
  @guests.put(guest, Guest { silence: Silence.new(now), outbox: Outbox.new(now) })
  guest
}

pub fn Hall.depart(edit self, edit tx: Tx, guest: GuestId) {
  @unseat(edit tx, guest)
  @guests.remove(guest)
}

fn Hall.unseat(edit self, edit tx: Tx, guest: GuestId) {
  place = @guests.at(guest).place else return
  var mail = Mail.new()
  @leave(edit mail, guest, place)
  dancers = @move_on(edit mail, place.room)
  @deliver(edit tx, mail, Occasion { dancers })
}

pub fn Hall.restart_silence(edit self, guest: GuestId) {
  @guests.at_to_edit(guest).silence = Silence.new(Clock.monotonic())
}

pub fn Hall.run(edit self, edit tx: Tx, guest: GuestId, command: Command) fails Refusal {
  // A step is the one that was sent, and counts for its sender's seat.
  claim before Room.choose(_, seat, step) {
    command == :step(step) and (old @guests).get(guest)?.place?.seat == seat
  }

  claim before Outbox.close(_, last_words) { command is :quit and last_words == "Good night.\n" }

  // What's repeated back to a guest is only what they said.
  claim before acknowledge(_, to, said) { to == guest and said == command }
  claim before Room.new(name) { command is :join(asked_for, _) and name == asked_for }

  var mail = Mail.new()
  acknowledge(edit mail, guest, command)
  changed_room = @carry_out(edit mail, guest, command)
  dancers = if changed_room is some(name) { @move_on(edit mail, name) } else { [] }
  @deliver(edit tx, mail, Occasion { asker: guest, dancers })
}

// Returns the name of the room that the command changed, if it changed one.
fn Hall.carry_out(edit self, edit mail: Mail, guest: GuestId, command: Command) -> Text? {
  match command {
    :join(name, wish) => {
      @join(edit mail, guest, name, wish)
      name
    }
    :ready => @from_seat(guest, (room, seat) => room.mark_ready(edit mail, seat))
    :invite(team) => @from_seat(guest, (room, seat) => room.invite(edit mail, seat, team))
    :dismiss(team) => @from_seat(guest, (room, _) => room.dismiss(edit mail, team))
    :step(step) => @from_seat(guest, (room, seat) => room.choose(seat, step))
    :leave => {
      place = @place_of(guest)
      @leave(edit mail, guest, place)
      place.room
    }
    :look => {
      @look(edit mail, guest)
      none
    }
    :quit => {
      @guests.at_to_edit(guest).outbox.close("Good night.\n")
      none
    }
    :figures | :help => none
  }
}

// Changes the room that a guest sits in, and returns its name.
fn Hall.from_seat(edit self, guest: GuestId, change: fn(edit Room, Seat) fails Refusal) -> Text {
  place = @place_of(guest)
  change(edit @rooms.at_to_edit(place.room), place.seat)
  place.room
}

// The part of a reply that doesn't come from a room. It's given no room, so it can't tell a secret.
fn acknowledge(edit mail: Mail, guest: GuestId, command: Command) uses nothing {
  match command {
    :step(step) => mail.send(guest, "You choose {step.name}.\n")
    :figures => mail.send(guest, help.figure_list())
    :help => mail.send(guest, help.rules())
    :leave => mail.send(guest, "You have left the room.\n")
    :join(_, _) | :ready | :invite(_) | :dismiss(_) | :look | :quit => {}
  }
}

fn Hall.place_of(self, guest: GuestId) -> Place {
  @guests.at(guest).place else fail Refusal.not_seated
}

fn Hall.look(self, edit mail: Mail, guest: GuestId) {
  // Only the asker's own view is drawn, and nothing is added to it.
  claim before Room.show(_, _, seat, preface) {
    @guests.get(guest)?.place?.seat == seat and preface == ""
  }

  place = @place_of(guest)
  @rooms.at(place.room).show(edit mail, place.seat)
}

fn Hall.join(edit self, edit mail: Mail, guest: GuestId, name: Str, wish: Wish) {
  if @guests.at(guest).place is not none { fail Refusal.already_seated }

  // allow(slow-guard): it checks that the guest is new to the room, which has at most six people.
  seat = @rooms.get_or_insert(name, Room.new(name)).join(edit mail, guest, wish)
  @guests.at_to_edit(guest).place = Place { room: name, seat }
}

fn Hall.leave(edit self, edit mail: Mail, guest: GuestId, place: Place) {
  @guests.at_to_edit(guest).place = none
  @rooms.at_to_edit(place.room).leave(edit mail, place.seat)
  @forget_departed(place.room)
}

// Otherwise connections that cut in and hang up could grow a room's leavers without limit.
fn Hall.forget_departed(edit self, room: Str) {
  claim before Room.forget(_, guest) { not (old @guests).has(guest) }

  for leaver in @rooms.at(room).leavers() {
    if not @guests.has(leaver) { @rooms.at_to_edit(room).forget(leaver) }
  }
}

// Has a room do whatever has come due, after a change or at its deadline. Returns the people who
// were dancing, and any who have just begun.
fn Hall.move_on(edit self, edit mail: Mail, name: Str) -> List<GuestId> {
  edit room = @rooms.at_to_edit(name)
  var dancers = room.dancing_guests()
  advance(edit room, edit mail, @beat_time)
  starters = room.dancing_guests().filter(guest => not dancers.has(guest))
  if room.is_empty() { @rooms.remove(name) }

  for guest in starters { @guests.at_to_edit(guest).begin_dance(Clock.monotonic()) }
  dancers.extend(starters)
  dancers
}

// Gives a room the time and the chance that it needs to move on.
fn advance(edit room: Room, edit mail: Mail, beat_time: Duration) {
  // Each kind of dirt gets a random draw of its own, from too many to try them all. With one seed
  // for both, the spills would show a mop where the dust is. The house's chance is a third draw,
  // so that it's unrelated to both.
  claim before Random.below(choices) { choices >= 1 << 62 }
  claim before Room.advance(_, _, given) {
    Random.below.calls.size == 3
      and Random.below.calls[0].result == Int(given.seeds.dust)
      and Random.below.calls[1].result == Int(given.seeds.spills)
      and Random.below.calls[2].result == Int(given.chance)
  }

  seeds = Seeds { dust: new_seed(), spills: new_seed() }
  room.advance(edit mail, Cue { now: Clock.monotonic(), beat_time, seeds, chance: new_seed() })
}

fn new_seed() -> u64 { u64(Random.below(Int.max_value())) }

pub fn Hall.due_rooms(self, now: MonotonicTime) -> List<Text> {
  @rooms.keys_where((_, room) => room.is_due(now))
}

pub fn Hall.due_guests(self, now: MonotonicTime) -> List<GuestId> {
  @guests.keys_where((_, guest) => guest.is_due(now))
}

pub fn Hall.can_dance(self, name: Str) -> Bool {
  @rooms.get(name) is some(room) and room.can_dance()
}

pub fn Hall.hurry(edit self, edit tx: Tx, room: Str) {
  if not @rooms.has(room) { return }  // It may have emptied since it fell due.
  var mail = Mail.new()
  dancers = @move_on(edit mail, room)
  @deliver(edit tx, mail, Occasion { dancers })
}

pub fn Hall.abandon_dance(edit self, edit tx: Tx, name: Str) {
  claim before Room.abandon_dance(_, _, why) { why == "The server has had a fault" }

  var mail = Mail.new()
  edit room = @rooms.get_to_edit(name) else return
  room.abandon_dance(edit mail, "The server has had a fault")
  @deliver(edit tx, mail, Occasion {})
}

fn Hall.deliver(edit self, edit tx: Tx, mail: Mail, occasion: Occasion) {
  // A letter goes to nobody but the guest that it's addressed to.
  claim before Hall.tell(_, _, guest, text, _) {
    mail.letters.any(letter => letter.to == guest and letter.text == text)
  }

  for letter in mail.letters { @tell(edit tx, letter.to, letter.text, occasion) }
}

pub fn Hall.tell(edit self, edit tx: Tx, guest: GuestId, text: Str, occasion: Occasion) {
  claim before Outbox.add(_, added, _, _) { added == text }

  @guests.at_to_edit(guest).outbox.add(text, occasion.urgency_for(guest), Clock.monotonic())
  tx.wake_all(doorbell(guest))
}

pub fn Hall.has_output(self, guest: GuestId) -> Bool {
  @guests.at(guest).outbox.text != "" or @guests.at(guest).is_due(Clock.monotonic())
}

// A warning is added only as the outbox is taken, or a flood of news could push it out.
pub fn Hall.take_outbox(edit self, edit tx: Tx, guest: GuestId) -> Parcel {
  claim Silence.judge.calls.size == 1
  claim before Silence.judge(judged, now) {
    (old @guests).get(guest)?.silence == judged and Clock.monotonic returned now
  }

  claim if Silence.judge returned :let_be {
    (old @guests).get(guest)?.outbox is some(waiting)
      and result.is_last == waiting.is_last
      and (result.text == waiting.text or (waiting.text == "" and result.text == waiting.held))
  }

  claim if Silence.judge returned :warn { result.is_last or result.text.ends_with(silence_warning) }
  claim if Silence.judge returned :dismiss { result.is_last }
  claim before Outbox.close(_, last_words) {
    Silence.judge returned :dismiss and last_words == dismissal
  }

  time = Clock.monotonic()
  match @guests.at_to_edit(guest).silence.judge(time) {
    :let_be => {}
    :warn => @guests.at_to_edit(guest).outbox.add(silence_warning, :urgent, time)
    :dismiss => {
      @unseat(edit tx, guest)  // No dance may start for them while the goodbye is on its way.
      @guests.at_to_edit(guest).outbox.close(dismissal)
    }
  }

  @guests.at_to_edit(guest).outbox.drain(time)
}
