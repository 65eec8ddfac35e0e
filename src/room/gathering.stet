// Getting ready for a dance, the last call, and the start.
part of room

const last_call_time = 30s  // How long two ready couples wait for the rest of the room.

pub fn Room.mark_ready(edit self, edit mail: Mail, seat: Seat) {
  if @is_dancing(seat) { fail Refusal.already_dancing }
  edit member = @members.get(seat) else panic("the seat is empty")
  if member.is_ready { fail Refusal.already_ready }
  member.is_ready = true
  @tell_of(edit mail, seat, "is ready")
}

fn Room.is_ready(self, seat: Seat) -> Bool {
  @house.has(seat) or (@members.get(seat) is some(member) and member.is_ready)
}

fn Room.is_in_ready_couple(self, seat: Seat) -> Bool {
  @is_ready(seat) and @is_ready(seat.partner())
}

fn Room.ready_teams(self) -> List<Team> {
  claim every seat: Seat { result.has(seat.team) == @is_in_ready_couple(seat) }

  Team.all.filter(team => Tool.all.all(tool => @is_ready(Seat { team, tool })))
}

spec fn Room.has_person_ready(self) -> Bool {
  any seat, member in @members { member.is_ready and @is_ready(seat.partner()) }
}

// What a room lacks for a dance.
type Lack = two_couples | person

fn Room.lack(self) -> Lack? {
  if @ready_teams().size < 2 { return :two_couples }
  if @members.any((seat, _) => @is_in_ready_couple(seat)) { none } else { :person }
}

pub fn Room.can_dance(self) -> Bool {
  claim result == (@ready_teams().size >= 2 and @has_person_ready())

  @lack() is none
}

fn Room.gather(edit self, edit mail: Mail, cue: Cue) {
  claim if old @phase is not :dancing(_) { not @is_deserted() }
  claim if @phase is :last_call(_) { @has_person_ready() }

  if not @can_dance() {
    if @phase is :last_call(_) {
      @announce(edit mail, "The dance is put off until two couples are ready.\n")
    }

    @phase = :gathering
  } else if @members.all((seat, _) => @is_in_ready_couple(seat)) or @is_due(cue.now) {
    @start_dance(edit mail, cue)
  } else if @phase is :gathering {
    @phase = :last_call(cue.now + last_call_time)
    @announce(edit mail, "Last call! The couples who are ready start in {last_call_time}.\n")
  }
}

fn Room.start_dance(edit self, edit mail: Mail, cue: Cue) {
  claim @game() == Game.new((old self).ready_teams(), old @next_leader, cue.seeds)
  claim @due_time() == cue.now + cue.beat_time
  claim identical(@members, no_longer_ready(old @members, (old self).ready_teams()))
  claim @game() is some(game) and news.opening(game.dance, cue.beat_time) returns _
  claim every seat, _ in @members { not @is_dancing(seat) or @view(seat) returns _ }
  claim @game() is some(game) and every guest: GuestId {
    opening = news.opening(game.dance, cue.beat_time)
    mail.sent_to(guest)
      == (old mail).sent_to(guest) + match @seat_of(guest) {
        none => ""
        some(seat) if @is_dancing(seat) => opening + @view(seat)
        some(_) => opening
      }
  }

  teams = @ready_teams()
  game = Game.new(teams, @next_leader, cue.seeds)
  @announce(edit mail, news.opening(game.dance, cue.beat_time))
  @phase = :dancing(Round { game, beat_ends: cue.now + cue.beat_time })
  @next_leader = @next_leader.other()
  @members = no_longer_ready(@members, teams)
  @show_dancers(edit mail)
}

fn no_longer_ready(take members: Map<Seat, Member>, teams: [Team]) -> Map<Seat, Member> {
  claim every seat: Seat { result.get(seat)?.guest == (old members).get(seat)?.guest }

  for seat, edit member in members {
    if teams.has(seat.team) { member.is_ready = false }
  }

  members
}
