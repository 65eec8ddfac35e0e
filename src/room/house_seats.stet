// Inviting house dancers, and dismissing them.
part of room

// Seats house dancers, at the request of the person in `seat`.
pub fn Room.invite(edit self, edit mail: Mail, seat: Seat, team: Team?) {
  if @game() is not none and team is not none { fail Refusal.dance_under_way }
  rival = if team is none and @game() is none { @rival_to_invite(seat.team) } else { none }
  invited = @empty_seats(team else seat.team, rival)
  if invited.is_empty() { fail Refusal.no_seat_to_fill }
  @tell_of_house(edit mail, invited, "has arrived")
  @house.extend(invited)
}

fn Room.empty_seats(self, team: Team, rival: Team?) -> List<Seat> {
  all_seats().filter(seat => (seat.team == team or seat.team == rival) and not @is_taken(seat))
}

// The couple to complete so that `own` has someone to dance against, if one is needed.
fn Room.rival_to_invite(self, own: Team) -> Team? {
  rivals = Team.all.filter(team => team != own)
  if rivals.any(team => @seats_taken(team) == 2) { return none }
  rivals.first_where(team => @seats_taken(team) == 1) else rivals.first()
}

pub fn Room.dismiss(edit self, edit mail: Mail, team: Team?) {
  if @game() is not none { fail Refusal.dance_under_way }
  dismissed = all_seats().filter(seat => @house.has(seat) and (team is none or team == seat.team))
  if dismissed.is_empty() { fail Refusal.no_house_dancer }
  @tell_of_house(edit mail, dismissed, "has left")
  @house.retain(seat => not dismissed.has(seat))
}
