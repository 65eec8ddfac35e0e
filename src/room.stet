// One ballroom and the players in it. It uses no ports: what it has to say goes into a Mail.
part room/seating, room/cutting_in, room/house_seats, room/gathering, room/beats
part room/views, room/announcements, room/cutting_in_proofs
part secrets/worlds, secrets/dirt_in_room, secrets/choices_in_room, secrets/house_in_room
part secrets/seats_in_room, secrets/tools_in_room

import ./dance { Dance }
import ./game { Game, Seeds }
import ./letters { GuestId, Mail }
import ./news
import ./refusals { Refusal }
import ./seats { Seat, Team, Tool, Wish, all_seats }
import ./square { Square }
import ./steps { Step }

// What a room needs from outside to move on. The seeds are used only if a dance starts, and the
// chance only if a house dancer has a tie to settle.
pub data Cue { now: MonotonicTime, beat_time: Duration, seeds: Seeds, chance: u64 }

data Member { guest: GuestId, is_ready: Bool = false }

// One dance in a room, with all that lasts only as long as it does.
data Round { game: Game, beat_ends: MonotonicTime, cut_ins: CutIns = CutIns {} }

type Phase = gathering | last_call(ends: MonotonicTime) | dancing(Round)

pub type Room {
  name: Text,
  members: Map<Seat, Member> = Map(),  // These are all people.
  house: Set<Seat> = Set(),            // The server plays these seats.
  next_leader: Tool = :broom,
  phase: Phase = :gathering,
}
  // Nobody holds two seats.
  claim every seat, member in @members {
    every other, rival in @members { other == seat or rival.guest != member.guest }
  }
  // No house dancer has a person's seat.
  claim every seat in @house { not @members.has(seat) }
  // A seat that was cut in on during a dance is never empty until that dance is over.
  claim if @phase is :dancing(round) {
    every seat, _ in round.cut_ins.last_beats { @members.has(seat) or @house.has(seat) }
  }
  // Coming, going and getting ready change neither the dance nor its deadline.
  claim every pub method except [advance, abandon_dance] { @due_time() == (old self).due_time() }
  claim every pub method except [advance, abandon_dance, choose] {
    identical(@game(), (old self).game())
  }

spec fn Room.seat_of(self, guest: GuestId) -> Seat? {
  opaque

  claim if result is some(seat) { @members.get(seat)?.guest == guest }
  claim every seat, member in @members { (member.guest == guest) == (result == seat) }

  @members.entry_list().first_where(entry => entry.value.guest == guest)?.key
}

pub fn Room.new(name: Str) -> Room { Room { name } }

// House dancers don't keep a room open.
pub fn Room.is_empty(self) -> Bool { @members.is_empty() }

fn Room.is_taken(self, seat: Seat) -> Bool { @members.has(seat) or @house.has(seat) }

fn Room.seats_taken(self, team: Team) -> Int {
  Tool.all.count(tool => @is_taken(Seat { team, tool }))
}

fn Room.game(self) -> read Game? {
  if @phase is :dancing(round) { round.game } else { none }
}

fn Room.is_dancing(self, seat: Seat) -> Bool {
  @phase is :dancing(round) and round.game.dance.has(seat.team)
}

// The seats in the dance whose people are still here.
fn Room.dancers(self) -> List<Seat> { @members.keys().filter(seat => @is_dancing(seat)) }

pub fn Room.dancing_guests(self) -> List<GuestId> {
  claim every guest: GuestId {
    result.has(guest) == (@seat_of(guest) is some(seat) and @is_dancing(seat))
  }

  @dancers().map(seat => @members[seat].guest)
}

// When the room has to move on, even if nobody says anything.
fn Room.due_time(self) -> MonotonicTime? {
  match @phase {
    :gathering => none
    :last_call(ends) => ends
    :dancing(round) => round.beat_ends
  }
}

pub fn Room.is_due(self, now: MonotonicTime) -> Bool {
  claim result == (@due_time() is some(time) and not now < time)

  @due_time() is some(time) and time <= now
}

// Starts a dance, or plays beats, until somebody has to be waited for. Call it after each change,
// and when the room is due.
pub fn Room.advance(edit self, edit mail: Mail, cue: Cue) {
  claim terminates

  // Nothing happens, and nothing is said, while a dancer may still choose.
  claim if (old self).is_waiting(cue.now) { identical(self, old self) and mail == old mail }

  // A dance waits for nothing else, and each new beat gets the full time.
  claim if (old self).game() is not none and not (old self).is_waiting(cue.now) {
    Game.play_beat returned _ or Room.abandon_dance returned _
  }

  claim if @game() is not none and not (old self).is_waiting(cue.now) {
    @due_time() == cue.now + cue.beat_time
  }

  // The house keeps nobody waiting, and has no dance or last call without a person.
  claim @game() is none or @is_waiting(cue.now)
  claim if @phase is :last_call(_) { @has_person_ready() }
  claim before Room.start_dance(room, _, _) { room.has_person_ready() }
  claim before Room.play_beat(room, _, _) { not room.is_deserted() }

  // It's given up only when its dancers have all gone.
  claim before Room.abandon_dance {
    every seat, _ in old @members { not (old self).is_dancing(seat) }
  }

  if @game() is not none and @dancers().is_empty() {
    @abandon_dance(edit mail, "The dancers have all gone")
  }

  @play_beats(edit mail, cue)
  if @game() is none {
    @gather(edit mail, cue)
    @play_beats(edit mail, cue)  // A dance may open with a beat on which only the house has a say.
  }
}
