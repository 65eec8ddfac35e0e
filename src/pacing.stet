// Whose text is paced. An outbox does the pacing.
import ./letters { GuestId }
import ./outbox { Urgency }

// What some mail came of: the guest that it answers, if any, and the people who were dancing as the
// room moved on, or began to.
pub data Occasion { asker: GuestId? = none, dancers: List<GuestId> = [] }

// Text is paced if others could cause any amount of it. A guest decides how many replies they get.
// A dancer hears nothing of onlookers, and of one cut-in per seat and beat.
//
// The warning of silence and a goodbye aren't mail. They're never paced, since each comes once.
pub fn Occasion.urgency_for(self, reader: GuestId) -> Urgency {
  if reader == @asker or @dancers.has(reader) { :urgent } else { :paced }
}

test "only a reply, or a dancer's own dance, goes out unpaced" {
  (asker, dancer, onlooker) = (GuestId(1), GuestId(2), GuestId(3))
  occasion = Occasion { asker, dancers: [dancer] }
  expect occasion.urgency_for(each(asker, dancer)) == :urgent
  expect occasion.urgency_for(onlooker) == :paced
  expect Occasion {}.urgency_for(asker) == :paced
}
