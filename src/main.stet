// The Mop and Broom Waltz: a TCP server that players reach with a plain line-by-line client.

import cli
import net
import tasks
import server/listener
import ./dance { Dance }
import ./game { Game }
import ./hall { Hall, Shared }
import ./letters { Mail }
import ./metronome
import ./outbox { Outbox }
import ./room { Room }
import ./scores
import ./silence { Silence }
import ./square { Square }
import ./talk

// The dirt is read only for a dancer's own picture or outlook, and to score a dance that's over.
claim never uses Square.seen_by except [Room.show, Game.house_steps]
claim never uses Square.is_cleaned_by except [scores.judge]
claim never uses Square.is_muddied_by except [scores.judge]

// A picture is drawn, and a choice is read, only by way of calls that src/secrets/ covers. So a new
// method can't give away a secret by drawing a partner's view, or by trying a beat on a copy.
claim never uses Room.show except [Hall.look, Room.join, Room.advance, Room.abandon_dance]
claim never uses Dance.play_beat except [Room.advance]
claim never uses Dance.choose except [Room.choose, Dance.choose_all]
claim never uses Dance.choose_all except [Game.choose_for_house]
claim never uses Game.house_steps except [Game.choose_for_house]
claim never uses Game.choose_for_house except [Room.advance]
claim never uses Room.advance except [hall.advance]

// A dance remembers what a leaver has seen for as long as they could come back.
claim never uses Room.forget except [Hall.forget_departed]

// Mail is written only by those calls, and by one that can't see a room. So what a new accessor
// reads can't be added to the reply to any command, including one that's added later.
claim never uses Mail.send except [
  hall.acknowledge,
  Room.join,
  Room.leave,
  Room.mark_ready,
  Room.invite,
  Room.dismiss,
  Room.show,
  Room.advance,
  Room.abandon_dance,
]

claim never uses Room.abandon_dance except [Room.advance, Hall.abandon_dance]
claim never uses Hall.tell except [Hall.deliver, talk.tell]
claim never uses Outbox.add except [Hall.tell, Hall.take_outbox]

// The hall hangs up only on a command to quit, or after a long silence.
claim never uses Outbox.close except [Hall.run, Hall.take_outbox]
claim never uses Silence.judge except [Hall.take_outbox]

// The longest keeps a dancer's turns well within the silence that's allowed.
type BeatTime = Duration where 1s <= it <= 5m, "has to be from 1s to 5m"

data Options is cli.Cli {
  listen: net.Address,   // where players connect
  beat: BeatTime = 30s,  // how long a beat waits for a slow dancer
}

// The exit code is 2 for a bad option, and 1 for any other failure.
fn main() {
  Options { listen: address, beat } = cli.read<Options>("waltz")
  with Shared = hall.new(beat) {
    has_listened = listener.serve(
      address.host,
      address.port,
      talk.options,
      port => Console.line("listening on {address.line_with_port(port)}"),
      connection => talk.handle_connection(edit connection),
      talk.send_goodbye,
      background: metronome.run,
    )
    if not has_listened { tasks.quit(1) }
  }
}
