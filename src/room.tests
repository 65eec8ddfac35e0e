import random

const cue = Cue {
  now: MonotonicTime.distant_past(),
  beat_time: 10s,
  seeds: Seeds { dust: 1, spills: 2 },
  chance: 3,
}

fn after(wait: Duration) -> Cue { Cue { ..cue, now: cue.now + wait } }

// The guests are numbered in the order of `all_seats`.
fn ready_room(edit mail: Mail, players: Size) -> Room {
  var room = Room.new("attic")
  for guest in 0..players {
    seat = room.join(edit mail, GuestId(guest), Wish {})
    room.mark_ready(edit mail, seat)
  }

  room
}

fn Mail.text_for(self, guest: Int) -> Text {
  @letters.filter(letter => letter.to == GuestId(guest)).map(letter => letter.text).join("")
}

// Dances at random to the end. Partners mostly agree, so that they cover some ground.
fn Room.dance_out(edit self, edit mail: Mail, seed: u64) {
  var rng = random.new(seed)
  while @game() is some(game) {
    awaited = @dancers().filter(seat => game.dance.awaits(seat))
    plans = Team.all.map(_ => rng.below(8))
    for seat in awaited {
      @choose(seat, Step.all[if rng.below(8) == 0 { rng.below(8) } else { plans[Int(seat.team)] }])
    }

    @advance(edit mail, cue)
  }
}

fn mail_of_dance(dirt: Seeds, steps_seed: u64) -> Mail {
  var mail = Mail.new()
  var room = ready_room(edit mail, 6)
  room.advance(edit mail, Cue { ..cue, seeds: dirt })
  room.dance_out(edit mail, steps_seed)
  mail
}

test "until the scores, nothing a dancer is sent depends on the other kind of dirt" (
  dirt: Seeds,
  other: u64,
  steps_seed: u64,
) {
  original = mail_of_dance(dirt, steps_seed)
  new_spills = mail_of_dance(Seeds { ..dirt, spills: other }, steps_seed)
  new_dust = mail_of_dance(Seeds { ..dirt, dust: other }, steps_seed)
  for guest, seat in all_seats() {
    one = original.text_for(guest)
    another = if seat.tool is :broom {
      new_spills.text_for(guest)
    } else {
      new_dust.text_for(guest)
    }

    expect one.cut_text("The music ends.").0 == another.cut_text("The music ends.").0
  }
}

test "a dance needs two couples" {
  players = each(1..=4)
  var mail = Mail.new()
  var room = ready_room(edit mail, players)
  room.advance(edit mail, cue)
  expect (room.game() is not none) == (players == 4)
}

test "the lead changes hands for the next dance" {
  var mail = Mail.new()
  var room = ready_room(edit mail, 4)
  room.advance(edit mail, cue)
  room.dance_out(edit mail, 1)
  for seat in room.members.keys() { room.mark_ready(edit mail, seat) }
  room.advance(edit mail, cue)

  text = mail.text_for(0)
  expect text.lines().filter(line => line.starts_with("The music")) == [
    "The music starts for A and B. The brooms lead.",
    "The music ends.",
    "The music starts for A and B. The mops lead.",
  ]
}

test "the music stops, and the seats open, when the last dancer leaves" {
  var mail = Mail.new()
  var room = ready_room(edit mail, 4)
  room.advance(edit mail, cue)
  _ = room.join(edit mail, GuestId(9), Wish {})
  for seat in room.dancers() {
    room.leave(edit mail, seat)
    room.advance(edit mail, cue)
  }

  expect mail.text_for(9).contains("The dancers have all gone")
  expect room.free_seat(Wish { team: :a }) is not none
}

test "a beat is played at its deadline, however the others keep busy" {
  var mail = Mail.new()
  var room = ready_room(edit mail, 4)
  room.advance(edit mail, cue)
  room.choose(Seat { team: :a, tool: :broom }, :e)
  room.advance(edit mail, after(9999ms))
  expect room.game()?.dance.beats_played == 0

  room.advance(edit mail, after(10s))
  expect mail.text_for(1).contains("A glides east.\nB misses the beat.\n")

  // A server that was held up doesn't skip beats to catch up.
  room.advance(edit mail, after(1h))
  expect room.game()?.dance.beats_played == 2
}

test "a last call is canceled if a ready couple breaks up" {
  var mail = Mail.new()
  var room = ready_room(edit mail, 5)
  room.advance(edit mail, cue)
  expect room.is_due(after(30s).now)

  room.leave(edit mail, Seat { team: :a, tool: :mop })
  room.advance(edit mail, after(30s))
  expect mail.text_for(0).ends_with("The dance is put off until two couples are ready.\n")
  expect room.phase is :gathering
}

test "someone who isn't ready can't put off the last call" {
  var mail = Mail.new()
  var room = ready_room(edit mail, 5)
  room.advance(edit mail, cue)
  for second in 1..30 {
    seat = room.join(edit mail, GuestId(9), Wish {})
    room.leave(edit mail, seat)
    room.advance(edit mail, after(1s * second))
  }

  expect room.game() is none
  room.advance(edit mail, after(30s))
  expect room.game() is not none
}

fn seat_shown_as(symbol: Str) -> Seat {
  all_seats().first_where(seat => seat.symbol() == symbol) else panic("there's no such seat")
}

// Seats are written as a picture shows them. The guests are numbered in the order given.
fn room_of(people: Str) -> Room {
  var room = Room.new("attic")
  for guest, symbol in people.words().list() {
    room.members[seat_shown_as(symbol)] = Member { guest: GuestId(guest) }
  }

  room
}

// The first of the people says invite. Returns the seats that are announced.
fn invited_by(people: Str) -> Text {
  var room = room_of(people), mail = Mail.new()
  room.invite(edit mail, room.members.keys()[0], none) catch refusal { return refusal.message }
  mail.text_for(0).replace(" (house) has arrived.\n", "; ")
}

test invited_by {
  "A"         => "A's mop; B's broom; B's mop; "
  "b"         => "A's broom; A's mop; B's broom; "
  "C c"       => "A's broom; A's mop; "
  "A c"       => "A's mop; C's broom; "
  "C b a"     => "A's broom; C's mop; "
  "A B C c"   => "A's mop; "
  "A a B C c" => "There's no seat to fill."
}

test "a newcomer completes a house dancer's couple, and takes its seat only if no other fits" {
  var room = room_of("b C"), mail = Mail.new()
  room.invite(edit mail, seat_shown_as("C"), :c)
  room.invite(edit mail, seat_shown_as("C"), :b)
  room.leave(edit mail, seat_shown_as("C"))
  expect room.join(edit mail, GuestId(8), Wish { team: :b }) == seat_shown_as("B")
  expect room.join(edit mail, GuestId(9), Wish {}) == seat_shown_as("C")
}

// The house has every seat that these people don't. Returns the seats that newcomers get, in turn.
fn cut_in_on(people: Str) -> Text {
  var room = room_of(people), mail = Mail.new()
  room.house = Set.of(all_seats().filter(seat => not room.members.has(seat)))
  var taken = List<Text>()
  for guest in room.members.size..6 {
    taken.push(room.join(edit mail, GuestId(guest), Wish {}).symbol())
  }

  taken.join(" ")
}

test cut_in_on {
  "A"     => "a B b C c"
  "c"     => "C A a B b"
  "c B"   => "b C A a"
  "B b C" => "c A a"
}

// A's broom is guest 0, and is dancing with five house dancers.
fn solo_dance(edit mail: Mail) -> Room {
  var room = ready_room(edit mail, 1)
  for team in Team.all { room.invite(edit mail, seat_shown_as("A"), team) }
  room.advance(edit mail, cue)
  room
}

test "join passes over the seats with a leaver's other tool, until the next dance" {
  var mail = Mail.new()
  var room = solo_dance(edit mail)
  room.leave(edit mail, room.join(edit mail, GuestId(1), Wish { team: :b, tool: :broom }))
  seat = room.join(edit mail, GuestId(1), Wish { tool: :broom })
  expect seat == seat_shown_as("C")

  room.leave(edit mail, seat)
  for wish in [Wish {}, Wish { tool: :mop }] {
    expect room.join(edit mail, GuestId(1), wish) fails :no_seat
  }

  room.dance_out(edit mail, 1)
  room.mark_ready(edit mail, seat_shown_as("A"))
  room.advance(edit mail, cue)
  expect room.is_dancing(seat_shown_as("a"))
  expect room.join(edit mail, GuestId(1), Wish { team: :a, tool: :mop }) == seat_shown_as("a")
}

type Hopper = Int where 1 <= it <= 3

test "however guests hop between seats, none is shown both kinds of dirt" (
  hops: List<(Hopper, Wish)>,
) {
  var mail = Mail.new(), seats = Map<Int, Seat>()
  var room = solo_dance(edit mail)
  for (guest, wish) in hops {
    if seats.swap_remove(guest) is some(seat) { room.leave(edit mail, seat) }
    {
      seats[guest] = room.join(edit mail, GuestId(guest), wish)
      room.invite(edit mail, seats[guest], none)
    } catch Refusal(_) {}
  }

  for guest in 1..=3 {
    expect not (mail.text_for(guest).has('*') and mail.text_for(guest).has('~'))
  }
}

type Antic = come_or_go | drop_in | invite | step

test "whatever people do in a dance, the house loses no seat, and gives each up once a beat" (
  antics: List<(Seat, Antic)>,
) {
  var mail = Mail.new()
  var room = ready_room(edit mail, each(1, 4))
  room.house = Set.of(all_seats().filter(seat => not room.members.has(seat)))
  room.advance(edit mail, cue)

  var ever_house = copy room.house, cut_ins = Set<(Seat, Int)>()
  for at, (seat, antic) in antics {
    beat = room.game()?.dance.beats_played else break
    if antic is :come_or_go | :drop_in and not room.members.has(seat) {
      is_offered = ever_house.has(seat) and cut_ins.add((seat, beat))
      (guest, wish) = (GuestId(10 + at), Wish { team: seat.team, tool: seat.tool })
      if is_offered {
        expect room.join(edit mail, guest, wish) == seat
        if antic is :drop_in { room.leave(edit mail, seat) }
      } else {
        expect room.join(edit mail, guest, wish) fails :no_seat
      }
    } else if room.members.has(seat) {
      match antic {
        :come_or_go | :drop_in => room.leave(edit mail, seat)
        :invite => room.invite(edit mail, seat, none) catch :no_seat_to_fill {}
        :step => room.choose(seat, :hold) catch :not_your_turn {}
      }
    }

    if antic is :invite { ever_house.add_all(room.house) }
    expect room.house == ever_house.difference(Set.of(room.members.keys()))
    room.advance(edit mail, cue)
  }
}

test "the house has no last call once the only ready person has gone" {
  var room = room_of("A"), mail = Mail.new()
  for team in Team.all { room.invite(edit mail, seat_shown_as("A"), team) }
  room.dismiss(edit mail, :c)
  latecomer = room.join(edit mail, GuestId(1), Wish {})
  room.mark_ready(edit mail, seat_shown_as("A"))
  room.advance(edit mail, cue)
  expect mail.text_for(1).ends_with("Last call! The couples who are ready start in 30s.\n")

  room.leave(edit mail, seat_shown_as("A"))
  room.invite(edit mail, latecomer, :a)
  room.advance(edit mail, after(30s))
  expect room.ready_teams() == [:a, :b] and room.phase is :gathering
}

type Event =
  | join(Wish)
  | ready(Seat)
  | invite(Seat, Team?)
  | dismiss(Team?)
  | step(Seat, Step)
  | leave(Seat)
  | wait(u8)

// Returns the time that the events took.
fn Room.go_through(edit self, edit mail: Mail, events: [Event]) -> Duration {
  var elapsed = 0s
  @advance(edit mail, cue)
  for at, event in events {
    {
      match event {
        :join(wish) => _ = @join(edit mail, GuestId(10 + at), wish)
        :ready(seat) => if @members.has(seat) { @mark_ready(edit mail, seat) }
        :invite(seat, team) => if @members.has(seat) { @invite(edit mail, seat, team) }
        :dismiss(team) => @dismiss(edit mail, team)
        :step(seat, step) => if @members.has(seat) { @choose(seat, step) }
        :leave(seat) => if @members.has(seat) { @leave(edit mail, seat) }
        :wait(seconds) => elapsed += Duration.from_seconds(seconds)
      }
    } catch Refusal(_) {}

    @advance(edit mail, after(elapsed))
  }

  elapsed
}

test "whatever the players did, the music ends if they all go quiet" (events: List<Event>) {
  var mail = Mail.new()
  var room = ready_room(edit mail, each(4..=6))
  elapsed = room.go_through(edit mail, events)

  // A couple that's sitting out may be down for the next dance, against a house couple.
  dances = if room.game() is not none and room.can_dance() { 2 } else { 1 }
  for round in 1..=37 * dances { room.advance(edit mail, after(elapsed + 30s * round)) }
  expect room.phase is :gathering
}

test "an onlooker who is ready gets the next dance with the house, and then the music ends" {
  var mail = Mail.new()
  var room = ready_room(edit mail, 1)
  (first, second) = (seat_shown_as("A"), seat_shown_as("C"))
  _ = room.go_through(edit mail, [
    :invite(first, none),
    :join(Wish {}),
    :invite(second, none),
    :ready(second),
  ])
  for round in 1..=200 { room.advance(edit mail, after(30s * round)) }
  expect mail.text_for(0).lines().filter(line => line.starts_with("The music")) == [
    "The music starts for A and B. The brooms lead.",
    "The music ends.",
    "The music starts for B and C. The mops lead.",
    "The music ends.",
  ]
  expect not mail.text_for(0).contains("A dance needs a person")
}

test "whatever the players did, a room truly says if a dance is coming" (events: List<Event>) {
  var mail = Mail.new()
  var room = ready_room(edit mail, each(3..=6))
  elapsed = room.go_through(edit mail, events)
  is_under_way = room.game() is not none
  views = room.members.keys().filter(seat => not room.is_dancing(seat)).map(seat => room.view(seat))
  lacking = if room.ready_teams().size < 2 { "two couples" } else { "a person" }

  room.advance(edit mail, after(elapsed + 30s))
  is_coming = not is_under_way and room.game() is not none
  for view in views {
    expect view.contains("A dance is under way.") == is_under_way
    expect view.contains("A dance needs {lacking}") == (not is_under_way and not is_coming)
    expect view.contains("A dance needs") == view.contains("A dance needs {lacking}")
    expect view.contains("Last call!") == is_coming
  }
}

type Sitter = nobody | house | person | ready_person

test "however the seats are filled, look gives the true reason to wait, and says when to invite" {
  couples = Team.all.map(_ => [each(Sitter.all), each(Sitter.all)])
  var room = Room.new("attic"), mail = Mail.new()
  for guest, seat in all_seats() {
    sitter = couples[Int(seat.team)][Int(seat.tool)]
    if sitter is :house { room.house.add(seat) }
    if sitter is :person | :ready_person {
      room.members[seat] = Member { guest: GuestId(guest), is_ready: sitter is :ready_person }
    }
  }

  room.advance(edit mail, cue)
  if room.game() is not none { return }

  complete = couples.filter(couple => not couple.has(:nobody))
  ready = complete.filter(couple => not couple.has(:person))
  reason = if ready.size < 2 {
    "A dance needs two couples who are ready."
  } else if ready.all(couple => couple == [:house, :house]) {
    "A dance needs a person in a ready couple."
  } else {
    "Last call! The couples who are ready start within 30s."
  }

  for seat in room.members.keys() {
    view = room.view(seat)
    expect view.lines()[1] == reason
    expect view.contains("> Short of dancers? Say invite.")
      == (complete.size < 2 or couples[Int(seat.team)].has(:nobody))
  }
}

test "whatever the players did, the house misses no beat, and only a person is waited for" (
  events: List<Event>,
) {
  var mail = Mail.new()
  var room = ready_room(edit mail, each(1..=3))
  room.invite(edit mail, seat_shown_as("A"), each(none, some(Team.c)))
  elapsed = room.go_through(edit mail, events)
  people = room.members.keys()
  game = room.game() else {
    has_couple = people.any(seat => room.members[seat].is_ready and room.is_ready(seat.partner()))
    expect (room.phase is :last_call(_)) == (has_couple and room.ready_teams().size >= 2)
    return
  }

  awaited = people.filter(seat => room.is_dancing(seat) and game.dance.awaits(seat))
  expect not awaited.is_empty()

  var news = Mail.new()
  for seat in awaited { room.choose(seat, :hold) }
  room.advance(edit news, after(elapsed))
  heard = news.text_for(Int(room.members[awaited[0]].guest))
  expect heard != ""
  for team in Team.all.filter(team => room.seats_taken(team) == 2) {
    expect not heard.contains("{team.letter} misses the beat")
  }
}

test "dancers say ready again for each dance, and someone who sat out stays ready" {
  players = each(4..=6)
  var mail = Mail.new()
  var room = ready_room(edit mail, players)
  for wait in [0s, 30s] {
    if room.game() is none { room.advance(edit mail, after(wait)) }
  }

  room.dance_out(edit mail, 1)
  still_ready = all_seats().filter(seat => room.is_ready(seat)).map(seat => seat.title())
  expect still_ready.join(", ") == if players == 5 { "C's broom" } else { "" }
}
