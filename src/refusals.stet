// Why a command was turned down. Only its sender is told.
pub table Refusal | message: Str {
  no_seat         | "No such seat is free. Ask for another, or another room."
  no_tool_named   | "To cut in on a dance, add broom or mop to your join. If you were in it, name the tool you had."
  already_seated  | "You already have a seat. Say leave first."
  not_seated      | "You aren't in a room. Say join first."
  not_dancing     | "You aren't dancing. Say ready to be in the next dance."
  already_ready   | "You're already down for the next dance."
  already_dancing | "You're already dancing."
  not_your_turn   | "You have no step to choose now. Wait for the beat."
  no_seat_to_fill | "There's no seat to fill."
  no_house_dancer | "There's no house dancer to dismiss."
  dance_under_way | "Wait until the dance is over."
}
