// Proves that nothing a room tells a guest depends on dirt that their tool mustn't see.
part of room

// Two rooms, and the seeds for their next dances, as seen by a guest who holds `tool` or no seat.
pub spec data Twins { a: World, b: World, cue: Cue, b_seeds: Seeds, guest: GuestId, tool: Tool }

spec fn Twins.b_cue(self) -> Cue { Cue { ..@cue, seeds: @b_seeds } }

spec fn Twins.differ_only_in_other_dirt(self) -> Bool {
  @a.room.looks_like(@b.room, @tool)
    and @cue.seeds.of(@tool) == @b_seeds.of(@tool)
    and @a.room.gives_only(@guest, @tool)
}

spec fn Twins.have_said_the_same(self) -> Bool {
  @a.mail.sent_to(@guest) == @b.mail.sent_to(@guest)
}

spec fn Room.looks_like(self, other: Room, tool: Tool) -> Bool {
  @differs_only_in_game(other) and match (@game(), other.game()) {
    (some(a), some(b)) => a.looks_like(b, tool)
    (none, none) => true
    else => false
  }
}

spec fn Room.gives_only(self, guest: GuestId, tool: Tool) -> Bool {
  @seat_of(guest)?.tool != tool.other()
}

spec fn look_alike(a: World?, b: World?, tool: Tool) -> Bool {
  if (a, b) is (some(one), some(another)) { one.room.looks_like(another.room, tool) } else { true }
}

// The game as it's scored, if the beats that are due now finish it.
spec fn finished_game(room: Room, mail: Mail, cue: Cue) -> Game? {
  decreases room.beats_left()

  if not room.owes_a_beat(cue.now) { return none }
  next = try after_beat(room, mail, cue)
  if next.room.game() is not none { return finished_game(next.room, next.mail, cue) }
  chosen = try (try room.game()).after_house(room.house, cue.chance)
  (try chosen.after_beat()).0
}

spec fn have_same_totals(a: Game?, b: Game?) -> Bool {
  if (a, b) is (some(one), some(another)) { one.has_same_tallies(another) } else { true }
}

spec fn Twins.have_same_totals(self) -> Bool {
  have_same_totals(finished_game(@a.room, @a.mail, @cue), finished_game(@b.room, @b.mail, @b_cue()))
}

spec fn Twins.house_agrees_on_this_beat(self) -> Bool {
  (some(one), some(another)) = (@a.room.game(), @b.room.game()) else return true
  one.has_same_house_steps(another, @a.room.house, @cue.chance)
}

// Whether the house chooses the same steps in both rooms, on each of the beats that are due now.
spec fn Twins.have_same_house_steps(self) -> Bool {
  decreases @a.room.beats_left()

  if not @a.room.owes_a_beat(@cue.now) { return true }
  if not @house_agrees_on_this_beat() { return false }
  a = after_beat(@a.room, @a.mail, @cue) else return true
  b = after_beat(@b.room, @b.mail, @b_cue()) else return true
  Twins { ..self, a, b }.have_same_house_steps()
}

// The rooms when `advance` has started any new dance, and has yet to play its opening beat.
spec fn Twins.gathered(self) -> Twins? {
  (a, b) = (try @a.after_dancing(@cue), try @b.after_dancing(@b_cue()))
  if a.room.game() is not none { return none }
  Twins {
    ..self,
    a: try after_gathering(a.room, a.mail, @cue),
    b: try after_gathering(b.room, b.mail, @b_cue()),
  }
}

spec fn Twins.end_with_different_totals(self) -> Bool {
  (not @a.room.is_deserted() and not @have_same_totals())
    or (@gathered() is some(next) and not next.have_same_totals())
}

spec fn Twins.house_dances_alike(self) -> Bool {
  (@a.room.is_deserted() or @have_same_house_steps())
    and if @gathered() is some(next) { next.have_same_house_steps() } else { true }
}

// Whatever anyone does, the guest is told the same in both rooms, and the rooms go on differing
// only in the other dirt. The exception is the act that ends a dance, if its totals differ.
// A person's steps are acts, so they're the same in both rooms. The house's have to be too.
pub proof fn dirt_stays_hidden(twins: Twins, act: Act) {
  (a, b) = (twins.a.after(act, twins.cue), twins.b.after(act, twins.b_cue()))

  require twins.differ_only_in_other_dirt(), twins.have_said_the_same()
  require a?.room.gives_only(twins.guest, twins.tool) != false
  require act is not :advance or twins.house_dances_alike()

  claim look_alike(a, b, twins.tool)
  claim say_the_same(a, b, twins.guest) or (act is :advance and twins.end_with_different_totals())

  if act is :advance {
    advance_hides_dirt(twins)
  } else if act is :join(newcomer, wish) {
    joining_hides_dirt(twins, newcomer, wish)
  } else if act is :invite(_, _) | :dismiss(_) {
    house_seats_ignore_game(twins.a, twins.b, act, twins.cue, twins.b_cue(), twins.guest)
  } else {
    commands_hide_dirt(twins, act)
  }
}

proof fn views_hide_dirt(a: Room, b: Room, guest: GuestId, tool: Tool) {
  require a.looks_like(b, tool)
  claim a.seat_of(guest) == b.seat_of(guest)
  claim every seat: Seat { a.is_dancing(seat) == b.is_dancing(seat) }
  claim if a.gives_only(guest, tool) and a.seat_of(guest) is some(seat) {
    a.view(seat) == b.view(seat)
  }

  if a.gives_only(guest, tool)
      and (a.game(), b.game(), a.seat_of(guest)) is (some(one), some(another), some(seat)) {
    game.screens_hide_dirt(one, another, seat)
  }
}

proof fn commands_hide_dirt(twins: Twins, act: Act) {
  (a, b) = (twins.a.after(act, twins.cue), twins.b.after(act, twins.b_cue()))

  require twins.differ_only_in_other_dirt(), twins.have_said_the_same()
  require act is not :advance | :join(_, _) | :invite(_, _) | :dismiss(_)

  claim look_alike(a, b, twins.tool)
  claim say_the_same(a, b, twins.guest) by { cases act }

  views_hide_dirt(twins.a.room, twins.b.room, twins.guest, twins.tool)
  if a is some(x) and b is some(y) { views_hide_dirt(x.room, y.room, twins.guest, twins.tool) }
}

proof fn joining_hides_dirt(twins: Twins, newcomer: GuestId, wish: Wish) {
  a = twins.a.after(:join(newcomer, wish), twins.cue)
  b = twins.b.after(:join(newcomer, wish), twins.b_cue())

  require twins.differ_only_in_other_dirt(), twins.have_said_the_same()
  require a?.room.gives_only(twins.guest, twins.tool) != false

  claim look_alike(a, b, twins.tool)
  claim say_the_same(a, b, twins.guest)

  views_hide_dirt(twins.a.room, twins.b.room, twins.guest, twins.tool)
  joining_ignores_game(twins.a, twins.b, newcomer, wish, twins.cue, twins.b_cue())
  if a is some(x) and b is some(y) { views_hide_dirt(x.room, y.room, twins.guest, twins.tool) }
}

proof fn beat_hides_dirt(twins: Twins) {
  a = after_beat(twins.a.room, twins.a.mail, twins.cue)
  b = after_beat(twins.b.room, twins.b.mail, twins.b_cue())

  require twins.a.room.owes_a_beat(twins.cue.now), twins.b.room.owes_a_beat(twins.cue.now)

  require twins.differ_only_in_other_dirt(), twins.house_agrees_on_this_beat()

  claim look_alike(a, b, twins.tool) and a?.room.gives_only(twins.guest, twins.tool) != false
  claim if twins.have_said_the_same() and twins.have_same_totals() {
    say_the_same(a, b, twins.guest)
  }

  if (a, b, twins.a.room.game(), twins.b.room.game())
      is (some(x), some(y), some(one), some(another)) {
    (house, chance) = (twins.a.room.house, twins.cue.chance)
    game.house_tells_only_steps(one, another, house, chance, twins.tool)
    if (one.after_house(house, chance), another.after_house(house, chance)) is (some(p), some(q)) {
      game.beats_hide_dirt(p, q, twins.tool)
    }

    // If this beat is the last, its games are the ones whose totals are compared.
    unfold finished_game(twins.a.room, twins.a.mail, twins.cue)
    views_hide_dirt(x.room, y.room, twins.guest, twins.tool)
  }
}

proof fn due_beats_hide_dirt(twins: Twins) {
  a = after_beats(twins.a.room, twins.a.mail, twins.cue)
  b = after_beats(twins.b.room, twins.b.mail, twins.b_cue())

  require twins.differ_only_in_other_dirt(), twins.have_same_house_steps()
  decreases twins.a.room.beats_left()

  claim look_alike(a, b, twins.tool)
  claim b is none or a?.room.gives_only(twins.guest, twins.tool) != false
  claim if twins.have_said_the_same() and twins.have_same_totals() {
    say_the_same(a, b, twins.guest)
  }

  if twins.a.room.owes_a_beat(twins.cue.now)
      and after_beat(twins.a.room, twins.a.mail, twins.cue) is some(x)
      and after_beat(twins.b.room, twins.b.mail, twins.b_cue()) is some(y) {
    beat_hides_dirt(twins)
    due_beats_hide_dirt(Twins { ..twins, a: x, b: y })
  }
}

proof fn gathering_hides_dirt(twins: Twins) {
  a = after_gathering(twins.a.room, twins.a.mail, twins.cue)
  b = after_gathering(twins.b.room, twins.b.mail, twins.b_cue())

  require twins.differ_only_in_other_dirt(), twins.a.room.game() is none

  claim look_alike(a, b, twins.tool)
  claim a?.room.gives_only(twins.guest, twins.tool) != false
  claim if twins.have_said_the_same() { say_the_same(a, b, twins.guest) }

  if (a, b) is (some(x), some(y)) {
    room = twins.a.room
    if x.room.game() is not none {
      game.new_games_look_alike(
        room.ready_teams(),
        room.next_leader,
        twins.cue.seeds,
        twins.b_seeds,
        twins.tool,
      )
    }

    prove identical(x.room.members, y.room.members)
    views_hide_dirt(x.room, y.room, twins.guest, twins.tool)
  }
}

proof fn advance_hides_dirt(twins: Twins) {
  (a, b) = (twins.a.after(:advance, twins.cue), twins.b.after(:advance, twins.b_cue()))

  require twins.differ_only_in_other_dirt(), twins.have_said_the_same()
  require a?.room.gives_only(twins.guest, twins.tool) != false
  require twins.house_dances_alike()

  claim look_alike(a, b, twins.tool)
  claim say_the_same(a, b, twins.guest) or twins.end_with_different_totals()

  advances_in_stages(twins.a, twins.cue)
  advances_in_stages(twins.b, twins.b_cue())
  prove twins.a.room.is_deserted() == twins.b.room.is_deserted()
  if twins.a.room.is_deserted() {
    commands_hide_dirt(twins, :abandon("The dancers have all gone"))
  } else {
    due_beats_hide_dirt(twins)
  }

  if twins.a.after_dancing(twins.cue) is some(x)
      and twins.b.after_dancing(twins.b_cue()) is some(y)
      and x.room.game() is none {
    gathering_hides_dirt(Twins { ..twins, a: x, b: y })
  }

  if twins.gathered() is some(next) {
    // With no dance under way, the opening beats are the last stage in both rooms.
    prove (a is none or identical(a, after_beats(next.a.room, next.a.mail, twins.cue)))
      and (b is none or identical(b, after_beats(next.b.room, next.b.mail, twins.b_cue())))

    due_beats_hide_dirt(next)
  }
}
