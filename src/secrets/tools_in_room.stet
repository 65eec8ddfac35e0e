// Proves that nobody gets to see both kinds of a floor's dirt by changing seats.
part of room

// The tool that a guest has in the dance that's under way, or had when they left it.
spec fn Room.tool_of(self, guest: GuestId) -> Tool? {
  if @seat_of(guest) is some(seat) and @is_dancing(seat) {
    seat.tool
  } else {
    @cut_ins().leavers.get(guest)
  }
}

// Once a guest has had a tool in a dance, no command gives them the other.
pub proof fn commands_keep_tools(world: World, act: Act, cue: Cue, guest: GuestId) {
  require act is not :advance | :abandon(_), act != :forget(guest)

  claim if world.room.tool_of(guest) is some(tool) and world.after(act, cue) is some(next) {
    next.room.tool_of(guest) == tool
  } by {
    cases act
  }
}

// No beat changes the tool that a guest has had in a dance, until that dance is over.
pub proof fn beats_keep_tools(world: World, cue: Cue, guest: GuestId) {
  claim if after_beat(world.room, world.mail, cue) is some(next) and next.room.game() is not none {
    next.room.tool_of(guest) == world.room.tool_of(guest)
  }
}

// No command brings anyone into a dance, except their own `join` that names the tool. That matters
// because a newcomer may be a leaver on a new connection.
pub proof fn newcomers_name_their_tools(world: World, act: Act, cue: Cue, guest: GuestId) {
  require act is not :advance

  claim if world.after(act, cue) is some(next)
      and next.room.seat_of(guest) is some(seat)
      and next.room.is_dancing(seat)
      and world.room.seat_of(guest) != seat {
    act is :join(newcomer, wish) and newcomer == guest and wish.tool == seat.tool
  } by {
    cases act
  }
}
