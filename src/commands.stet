// The lines that a player can send.
import ./seats { Team, Tool, Wish }
import ./steps { Step }

const default_room = "ballroom"

// Other players see a room's name, so it can't hold anything that a terminal would act on.
pub type RoomName = Text
  where 1 <= it.size <= 32 and it.bytes.all(byte => byte is 'a'..='z' | '0'..='9' | '-')

pub type Command =
  | join(room: RoomName, wish: Wish)
  | ready
  | invite(Team?)
  | dismiss(Team?)
  | step(Step)
  | look
  | figures
  | help
  | leave
  | quit

pub fn parse(line: [u8]) -> Command? {
  text = (try line.utf8()).lower_ascii()
  words = text.words().list()
  match words {
    ["join", ..] => parse_join(words[1..])
    ["ready"] => :ready
    ["invite"] => :invite(none)
    ["invite", couple] => :invite(try Team.from_name(couple))
    ["dismiss"] => :dismiss(none)
    ["dismiss", couple] => :dismiss(try Team.from_name(couple))
    ["look"] => :look
    ["figures"] => :figures
    ["help"] => :help
    ["leave"] => :leave
    ["quit"] => :quit
    [word] => :step(try Step.from_name(word))
    else => none
  }
}

// A room, a couple and a tool may come in any order, but each only once.
fn parse_join(words: [Str]) -> Command? {
  var room: RoomName? = none, wish = Wish {}
  for word in words {
    if Team.from_name(word) is some(team) {
      if wish.team is not none { return none }
      wish.team = team
    } else if Tool.from_name(word) is some(tool) {
      if wish.tool is not none { return none }
      wish.tool = tool
    } else {
      if room is not none { return none }
      room = try RoomName.of(word)
    }
  }

  :join(room else default_room, wish)
}

expect parse("join") == :join("ballroom", Wish {})
expect parse(" JOIN Mop attic b") == :join("attic", Wish { team: :b, tool: :mop })
expect parse(each("join mop broom", "join a b", "join attic cellar", "join at\u{1b}tic")) is none
expect parse("join {"x".repeat(33)}") is none
expect parse("CCW\r") == :step(:ccw)
expect parse(each("n e", "ne", "ready now")) is none
expect parse("Invite C") == :invite(:c) and parse("dismiss") == :dismiss(none)
expect parse(each("invite mop", "dismiss a b", "invite d")) is none
