// Something of all that a player can say, for the tests that no reply tells a secret.
import ./commands { Command }

pub const every_kind_of_line = [
  "join", "ready", "n", "look", "figures", "help", "leave", "quit", "oops", "",
  "invite", "invite c", "dismiss",
]

fn name_of(command: Command) -> Text { "{command}".cut('(').0 }

test "every_kind_of_line has a line for every command" (command: Command) {
  listed = every_kind_of_line.filter_map(line => commands.parse(line))
  expect listed.map(each => name_of(each)).has(name_of(command))
}
