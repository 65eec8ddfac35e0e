// One ballroom and the players in it. It uses no ports: what it has to say goes into a Mail.
part room/seating, room/house_seats, room/views, room/announcements
part secrets/worlds, secrets/dirt_in_room, secrets/choices_in_room, secrets/house_in_room
part secrets/leavers_in_room

import ./dance { Dance }
import ./game { Game, Seeds }
import ./letters { GuestId, Mail }
import ./news
import ./refusals { Refusal }
import ./seats { Seat, Team, Tool, Wish, all_seats }
import ./square { Square }
import ./steps { Step }

const last_call = 30s  // How long two ready couples wait for the rest of the room.

// What a room needs from outside to move on. The seeds are used only if a dance starts, and the
// chance only if a house dancer has a tie to settle.
pub data Cue { now: MonotonicTime, beat_time: Duration, seeds: Seeds, chance: u64 }

data Member { guest: GuestId, is_ready: Bool = false }

pub type Room {
  name: Text,
  members: Map<Seat, Member> = Map(),  // These are all people.
  house: Set<Seat> = Set(),            // The server plays these seats.
  next_leader: Tool = :broom,
  game: Game? = none,
  pub readonly leavers: Map<GuestId, Tool> = Map(),  // Who left this dance, and with which tool.
  cut_ins: Map<Seat, Int> = Map(),  // The beat of this dance on which a seat was last cut in on.
  deadline: MonotonicTime? = none,  // When the beat is played, or the dance starts, at the latest.
}
  // Nobody holds two seats.
  claim every seat, member in @members {
    every other, rival in @members { other == seat or rival.guest != member.guest }
  }
  // No house dancer has a person's seat.
  claim every seat in @house { not @members.has(seat) }
  // A seat that was cut in on during a dance is never empty until that dance is over.
  claim every seat, _ in @cut_ins {
    @game is not none and (@members.has(seat) or @house.has(seat))
  }
  // Coming, going and getting ready change neither the dance nor its deadline.
  claim every pub method except [advance, abandon_dance] { @deadline == old @deadline }
  claim every pub method except [advance, abandon_dance, choose] { identical(@game, old @game) }

spec fn Room.seat_of(self, guest: GuestId) -> Seat? {
  opaque

  claim if result is some(seat) { @members.get(seat)?.guest == guest }
  claim every seat, member in @members { (member.guest == guest) == (result == seat) }

  @members.entry_list().first_where(entry => entry.value.guest == guest)?.key
}

pub fn Room.new(name: Str) -> Room { Room { name } }

// House dancers don't keep a room open.
pub fn Room.is_empty(self) -> Bool { @members.is_empty() }

fn Room.is_taken(self, seat: Seat) -> Bool { @members.has(seat) or @house.has(seat) }

fn Room.seats_taken(self, team: Team) -> Int {
  Tool.all.count(tool => @is_taken(Seat { team, tool }))
}

fn Room.is_dancing(self, seat: Seat) -> Bool { @game is some(game) and game.dance.has(seat.team) }

// The seats in the dance whose people are still here.
fn Room.dancers(self) -> List<Seat> { @members.keys().filter(seat => @is_dancing(seat)) }

pub fn Room.dancing_guests(self) -> List<GuestId> {
  claim every guest: GuestId {
    result.has(guest) == (@seat_of(guest) is some(seat) and @is_dancing(seat))
  }

  @dancers().map(seat => @members[seat].guest)
}

pub fn Room.mark_ready(edit self, edit mail: Mail, seat: Seat) {
  if @is_dancing(seat) { fail Refusal.already_dancing }
  edit member = @members.get(seat) else panic("the seat is empty")
  if member.is_ready { fail Refusal.already_ready }
  member.is_ready = true
  @tell_of(edit mail, seat, "is ready")
}

// This takes no Mail, because nobody is to hear of a choice before the beat is played.
pub fn Room.choose(edit self, seat: Seat, step: Step) {
  claim succeeds == (old @game is some(game) and game.dance.is_turn_of(seat))
  claim before Dance.choose(_, chooser, chosen) { chooser == seat and chosen == step }
  claim if succeeds { Dance.choose returned true }

  if not @is_dancing(seat) { fail Refusal.not_dancing }
  edit game = @game else panic("there's no dance")
  if not game.choose(seat, step) { fail Refusal.not_your_turn }
}

fn Room.is_ready(self, seat: Seat) -> Bool {
  @house.has(seat) or (@members.get(seat) is some(member) and member.is_ready)
}

fn Room.ready_teams(self) -> List<Team> {
  claim every seat: Seat { result.has(seat.team) == @is_in_ready_couple(seat) }

  Team.all.filter(team => Tool.all.all(tool => @is_ready(Seat { team, tool })))
}

pub fn Room.is_due(self, now: MonotonicTime) -> Bool {
  claim result == (@deadline is some(time) and not now < time)

  @deadline is some(time) and time <= now
}

// Whether a dancer who is still here has a step to choose, and time left to choose it.
spec fn Room.is_waiting(self, now: MonotonicTime) -> Bool {
  @game is some(game)
    and not @is_due(now)
    and any seat, _ in @members { game.dance.is_turn_of(seat) }
}

spec fn Room.has_person_ready(self) -> Bool {
  any seat, member in @members { member.is_ready and @is_ready(seat.partner()) }
}

spec fn Room.beats_left(self) -> Int {
  if @game is some(game) { 36 - game.dance.beats_played } else { 0 }
}

// Starts a dance, or plays beats, until somebody has to be waited for. Call it after each change,
// and when the room is due.
pub fn Room.advance(edit self, edit mail: Mail, cue: Cue) {
  claim terminates

  // Nothing happens, and nothing is said, while a dancer may still choose.
  claim if (old self).is_waiting(cue.now) { identical(self, old self) and mail == old mail }

  // A dance waits for nothing else, and each new beat gets the full time.
  claim if old @game is not none and not (old self).is_waiting(cue.now) {
    Game.play_beat returned _ or Room.abandon_dance returned _
  }

  claim if @game is not none and not (old self).is_waiting(cue.now) {
    @deadline == cue.now + cue.beat_time
  }

  // The house keeps nobody waiting, and has no dance or last call without a person.
  claim @game is none or @is_waiting(cue.now)
  claim if @game is none and @deadline is not none { @has_person_ready() }
  claim before Room.start_dance(room, _, _) { room.has_person_ready() }
  claim before Room.play_beat(room, _, _) { not room.is_deserted() }

  // It's given up only when its dancers have all gone.
  claim before Room.abandon_dance {
    every seat, _ in old @members { not (old self).is_dancing(seat) }
  }

  if @game is not none and @dancers().is_empty() {
    @abandon_dance(edit mail, "The dancers have all gone")
  }

  @play_beats(edit mail, cue)
  if @game is none {
    @gather(edit mail, cue)
    @play_beats(edit mail, cue)  // A dance may open with a beat on which only the house has a say.
  }
}

fn Room.is_time_for_beat(self, now: MonotonicTime) -> Bool {
  claim result == (@game is not none and not @is_waiting(now))

  @game is not none and (@has_every_choice() or @is_due(now))
}

fn Room.play_beats(edit self, edit mail: Mail, cue: Cue) {
  claim terminates
  claim not @is_time_for_beat(cue.now)
  claim before Room.play_beat(room, _, _) { (old self).is_deserted() or not room.is_deserted() }
  claim identical(after_beats(old self, old mail, cue), some(World { room: self, mail }))
  claim if (old self).is_time_for_beat(cue.now) {
    @beats_left() < (old self).beats_left()
      and (@game is none or @deadline == cue.now + cue.beat_time)
  } else {
    identical(self, old self) and mail == old mail
  }

  while @is_time_for_beat(cue.now) {
    decreases @beats_left()
    invariant (old self).is_deserted() or not @is_deserted()
    invariant identical(after_beats(self, mail, cue), after_beats(old self, old mail, cue))
    invariant (identical(self, old self) and mail == old mail)
      or ((old self).is_time_for_beat(cue.now)
        and @beats_left() < (old self).beats_left()
        and (@game is none or @deadline == cue.now + cue.beat_time))

    @play_beat(edit mail, cue)
  }
}

pub fn Room.can_dance(self) -> Bool {
  claim result == (@ready_teams().size >= 2 and @has_person_ready())

  @ready_teams().size >= 2 and @members.any((seat, _) => @is_in_ready_couple(seat))
}

fn Room.is_in_ready_couple(self, seat: Seat) -> Bool {
  @is_ready(seat) and @is_ready(seat.partner())
}

fn Room.gather(edit self, edit mail: Mail, cue: Cue) {
  claim if old @game is none { not @is_deserted() }
  claim if @game is none and @deadline is not none { @has_person_ready() }

  if not @can_dance() {
    if @deadline is not none {
      @announce(edit mail, "The dance is put off until two couples are ready.\n")
    }

    @deadline = none
  } else if @members.all((seat, _) => @is_in_ready_couple(seat)) or @is_due(cue.now) {
    @start_dance(edit mail, cue)
  } else if @deadline is none {
    @deadline = cue.now + last_call
    @announce(edit mail, "Last call! The couples who are ready start in {last_call}.\n")
  }
}

// Nobody waits for the house, or for a dancer who has left.
fn Room.has_every_choice(self) -> Bool {
  @game is some(game) and not @dancers().any(seat => game.dance.awaits(seat))
}

fn Room.start_dance(edit self, edit mail: Mail, cue: Cue) {
  claim @game == Game.new((old self).ready_teams(), old @next_leader, cue.seeds)
  claim identical(@members, no_longer_ready(old @members, (old self).ready_teams()))
  claim @game is some(game) and news.opening(game.dance, cue.beat_time) returns _
  claim every seat, _ in @members { not @is_dancing(seat) or @view(seat) returns _ }
  claim @game is some(game) and every guest: GuestId {
    opening = news.opening(game.dance, cue.beat_time)
    mail.sent_to(guest)
      == (old mail).sent_to(guest) + match @seat_of(guest) {
        none => ""
        some(seat) if @is_dancing(seat) => opening + @view(seat)
        some(_) => opening
      }
  }

  teams = @ready_teams()
  game = Game.new(teams, @next_leader, cue.seeds)
  @announce(edit mail, news.opening(game.dance, cue.beat_time))
  @game = game
  @next_leader = @next_leader.other()
  @members = no_longer_ready(@members, teams)
  @begin_beat(edit mail, cue)
}

fn no_longer_ready(take members: Map<Seat, Member>, teams: [Team]) -> Map<Seat, Member> {
  claim every seat: Seat { result.get(seat)?.guest == (old members).get(seat)?.guest }

  for seat, edit member in members {
    if teams.has(seat.team) { member.is_ready = false }
  }

  members
}

fn Room.play_beat(edit self, edit mail: Mail, cue: Cue) {
  claim @beats_left() == (old self).beats_left() - 1
  claim identical(@members, old @members)
  claim @game is none or identical(@leavers, old @leavers)
  claim @game is none or identical(@cut_ins, old @cut_ins)
  claim @game is none or every seat: Seat { @is_dancing(seat) == (old self).is_dancing(seat) }
  claim (old self).is_deserted() or not @is_deserted()
  claim every seat, _ in @members {
    if @game is none or @is_dancing(seat) { @view(seat) returns _ }
  }

  // The house chooses for no person, even one who cut in on this beat.
  claim before Game.choose_for_house(_, seats, _) {
    every seat, _ in old @members { not seats.has(seat) }
  }

  // The whole room hears the news, and the last beat's scores.
  claim old @game is some(game)
    and game.after_house(@house, cue.chance) is some(chosen)
    and chosen.after_beat() is some((next, text))
    and (if next.dance.is_over() { @game is none } else { @game == next })
    and every guest: GuestId {
      mail.sent_to(guest)
        == (old mail).sent_to(guest) + match @seat_of(guest) {
          none => ""
          some(seat) if @game is none => "\n{text}\n{@view(seat)}"
          some(seat) if @is_dancing(seat) => "\n{text}{@view(seat)}"
          some(_) => "\n{text}"
        }
    }

  edit game = @game else panic("there's no dance")

  // Nothing that a house dancer goes by changes during a beat, so choosing now is the same as
  // choosing at its start. It also means that a room never holds an unplayed step of the house's.
  game.choose_for_house(@house, cue.chance)
  text = game.play_beat()
  is_over = game.dance.is_over()
  @announce(edit mail, "\n{text}")
  if is_over { @end_dance(edit mail) } else { @begin_beat(edit mail, cue) }
}

pub fn Room.abandon_dance(edit self, edit mail: Mail, why: Str) {
  @announce(edit mail, "{why}, and the music stops.\n")
  @end_dance(edit mail)
}

fn Room.end_dance(edit self, edit mail: Mail) {
  claim identical(self, Room {
    ..old self,
    game: none,
    leavers: Map(),
    cut_ins: Map(),
    deadline: none,
  })

  claim every seat, _ in @members { @view(seat) returns _ }
  claim every guest: GuestId {
    mail.sent_to(guest)
      == (old mail).sent_to(guest)
        + if @seat_of(guest) is some(seat) { "\n" + @view(seat) } else { "" }
  }

  @game = none
  @leavers = Map()
  @cut_ins = Map()
  @deadline = none
  for seat, _ in @members {
    invariant every guest: GuestId {
      mail.sent_to(guest)
        == (old mail).sent_to(guest)
          + if @seat_of(guest) is some(own) and not _rest.has(own) { "\n" + @view(own) } else { "" }
    }

    @show(edit mail, seat, "\n")
  }
}

fn Room.begin_beat(edit self, edit mail: Mail, cue: Cue) {
  claim identical(self, Room { ..old self, deadline: cue.now + cue.beat_time })
  claim every seat, _ in @members { not @is_dancing(seat) or @view(seat) returns _ }
  claim every guest: GuestId {
    mail.sent_to(guest)
      == (old mail).sent_to(guest)
        + if @seat_of(guest) is some(seat) and @is_dancing(seat) { @view(seat) } else { "" }
  }

  @deadline = cue.now + cue.beat_time
  for seat, _ in @members {
    invariant every own, _ in @members {
      _rest.has(own) or not @is_dancing(own) or @view(own) returns _
    }

    invariant every guest: GuestId {
      mail.sent_to(guest)
        == (old mail).sent_to(guest)
          + if @seat_of(guest) is some(own) and not _rest.has(own) and @is_dancing(own) {
            @view(own)
          } else {
            ""
          }
    }

    if @is_dancing(seat) { @show(edit mail, seat) }
  }
}
