import random

const seeds = Seeds { dust: 1, spills: 2 }

// The guests are numbered in the order of `all_seats`.
fn ready_room(edit mail: Mail, players: Size) -> Room {
  var room = Room.new("attic")
  for guest in 0..players {
    seat = room.join(edit mail, GuestId(guest), Wish {})
    room.mark_ready(edit mail, seat)
  }

  room
}

fn Mail.text_for(self, guest: Int) -> Text {
  @letters.filter(letter => letter.to == GuestId(guest)).map(letter => letter.text).join("")
}

// Dances at random to the end. Partners mostly agree, so that they cover some ground.
fn Room.dance_out(edit self, edit mail: Mail, seed: u64) {
  var rng = random.new(seed)
  while @game is some(game) {
    awaited = @dancers().filter(seat => game.dance.awaits(seat))
    plans = Team.all.map(_ => rng.below(8))
    for seat in awaited {
      @choose(seat, Step.all[if rng.below(8) == 0 { rng.below(8) } else { plans[Int(seat.team)] }])
    }

    @advance(edit mail, seeds)
  }
}

fn mail_of_dance(dirt: Seeds, steps_seed: u64) -> Mail {
  var mail = Mail.new()
  var room = ready_room(edit mail, 6)
  room.advance(edit mail, dirt)
  room.dance_out(edit mail, steps_seed)
  mail
}

test "until the scores, nothing a dancer is sent depends on the other kind of dirt" (
  dirt: Seeds,
  other: u64,
  steps_seed: u64,
) {
  original = mail_of_dance(dirt, steps_seed)
  new_spills = mail_of_dance(Seeds { ..dirt, spills: other }, steps_seed)
  new_dust = mail_of_dance(Seeds { ..dirt, dust: other }, steps_seed)
  for guest, seat in all_seats() {
    one = original.text_for(guest)
    another = if seat.tool is :broom {
      new_spills.text_for(guest)
    } else {
      new_dust.text_for(guest)
    }

    expect one.cut_text("The music ends.").0 == another.cut_text("The music ends.").0
  }
}

test "a dance needs two couples" {
  players = each(1..=4)
  var mail = Mail.new()
  var room = ready_room(edit mail, players)
  room.advance(edit mail, seeds)
  expect (room.game is not none) == (players == 4)
}

test "the lead changes hands for the next dance" {
  var mail = Mail.new()
  var room = ready_room(edit mail, 4)
  room.advance(edit mail, seeds)
  room.dance_out(edit mail, 1)
  for seat in room.members.keys() { room.mark_ready(edit mail, seat) }
  room.advance(edit mail, seeds)

  text = mail.text_for(0)
  expect text.lines().filter(line => line.starts_with("The music")) == [
    "The music starts for A and B. The brooms lead.",
    "The music ends.",
    "The music starts for A and B. The mops lead.",
  ]
}

test "the music stops, and the seats open, when the last dancer leaves" {
  var mail = Mail.new()
  var room = ready_room(edit mail, 4)
  room.advance(edit mail, seeds)
  _ = room.join(edit mail, GuestId(9), Wish {})
  for seat in room.dancers() {
    room.leave(edit mail, seat)
    room.advance(edit mail, seeds)
  }

  expect mail.text_for(9).contains("The dancers have all gone")
  expect room.free_seat(Wish { team: :a }) is not none
}
