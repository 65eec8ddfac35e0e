// Proves that no screen shows a step that's chosen but not yet played.
part of game

pub spec fn Game.differs_only_in_choices(self, other: Game) -> Bool {
  @dance.differs_only_in_choices(other.dance) and @floor == other.floor
}

pub proof fn screens_hide_choices(a: Game, b: Game, seat: Seat) {
  require a.differs_only_in_choices(b)
  require a.dance.couples.any(couple => couple.team == seat.team)

  claim if a.screen(seat) returns one and b.screen(seat) returns another { one == another }

  dance.only_choices_differ(a.dance, b.dance)
  picture.pictures_hide_choices(a.dance, b.dance, a.floor, seat.tool)
  prove picture.draw(a.dance, a.floor, seat.tool) == picture.draw(b.dance, b.floor, seat.tool)
  prove news.heading(a.dance) == news.heading(b.dance)
  prove news.prompt(a.dance, seat) == news.prompt(b.dance, seat)
}
