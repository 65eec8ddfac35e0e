// What the server tells players about the game.
import ./dance { bars }
import ./figures { Figure }
import ./scores { clean_points, mud_penalty, new_figure_points, repeat_points }
import ./seats { Seat }

pub const welcome = """
  Welcome to the Mop and Broom Waltz.
  > Say join to take a seat, or help for the rules.

  """

pub fn rules() -> Text {
  """
    Two or three couples, each a broom and a mop, dance {bars} bars of three beats.
    The leader plays the first step of a bar, and the follower the second. Both
    choose the third in secret, and stumble unless they choose the same.

    Brooms see only dust, and mops only spills. You work the square that you end a
    beat on. A spill needs the mop. Dust needs the broom and then the mop, and if
    the mop gets there first, it's mud for good. The couple that mops a square gets
    {clean_points} points if it comes clean, and loses {mud_penalty} for mud.

    Steps:    n e s w   both glide one square: north is up
              cw ccw    the broom goes a quarter turn around the mop
              swap      change places
              hold      stay put
    A wall stops you both. So does a square that another couple is on or wants.

    The server plays house dancers. On a third beat, one takes the step that
    completes a figure, if no wall or couple is in its way. Of two, it prefers a
    figure that you haven't yet made in this dance, and then the earlier in n e s w.
    With none, it chooses hold.

    To cut in on a dance, add broom or mop to your join. If you were in it, name the
    tool you had. A join that names no tool passes over every seat in a dance.

    Commands: join [ROOM] [a|b|c] [broom|mop]
                        take an empty seat, or else a house dancer's
              ready     be in the next dance
              invite    seat house dancers as your partner and a second couple
              dismiss   remove the house dancers
              invite a|b|c, dismiss a|b|c   do so for just that couple
              look      see the floor, or who is here
              figures   list the figures, which score too
              leave, quit, help

    """
}

pub fn figure_list() -> Text {
  var text = "A figure fills one bar, and its glides may start in any direction.\n"
  for figure in Figure.all {
    text.add("  {figure.title.pad_end(14)}{figure.example.pad_end(13)}{figure.recipe}\n")
  }

  text + "Each scores {new_figure_points} the first time, and {repeat_points} after that.\n"
}

// The key to a dancer's picture of the floor.
pub fn legend(seat: Seat) -> Text {
  dirt = match seat.tool {
    :broom => "* is dust, - is swept and needs the mop, # is mud"
    :mop => "~ is a spill"
  }

  "You are {seat.symbol()}, with {seat.partner().symbol()}. {dirt}.\n"
}
