// What a guest has yet to be sent.
//
// Text that has been sent can sit in the network's buffers by the megabyte, where the server can't
// see it or put a warning ahead of it. So news that others can cause without limit is paced, as if
// every guest read only 1,000 bytes a second.
import rate_limit { Bucket, BucketLimit }

// Such a reader falls at most a minute behind, and has half of their speed left for catching up.
const pace = BucketLimit { n: 500, per: 1s, burst: 60_000 }
const reserve = 5000  // This much of the burst is saved for news that has urgent text behind it.

// A flood goes out in pieces of at least half this size. If they were under 1 KiB, Linux would take
// them by the megabyte for a client that had stopped reading, and the server couldn't tell.
const max_held_size = 2 << 10

const dance_refund = 2 << 10  // This covers the news of six people getting ready for a dance.

const max_size = 64 << 10  // Half of this holds all the screens of one dance.
const gap = "! You fell behind, and missed some news.\n"

// pacing.stet says which text is which.
pub type Urgency = urgent | paced

// If `is_last` is set, the connection ends once the text has been sent.
pub data Parcel { text: Text, is_last: Bool }

pub type Outbox {
  pub readonly text: Text = "",
  pub readonly held: Text = "",  // News that follows `text`, once the allowance covers it.
  pub readonly is_last: Bool = false,
  allowance: Bucket,
}
  // Other people decide how much a guest is sent, so no amount of it may end their connection.
  claim every method except [close] { @is_last == old @is_last }

pub fn Outbox.new(now: MonotonicTime) -> Outbox { Outbox { allowance: Bucket.full(pace, now) } }

pub fn Outbox.add(edit self, text: Str, urgency: Urgency, now: MonotonicTime) {
  if @is_last { return }
  ready = match urgency {
    :urgent => {
      news = @release(now)
      if @held != "" { @held = gap }  // It can't go first, and would be out of order later.
      news + text
    }
    :paced => {
      add_within(max_held_size, edit @held, text)
      if not @is_due(now) { return }
      @release(now)
    }
  }

  add_within(max_size, edit @text, ready)
}

// If there's no room for `more`, the older half of `text` is skipped.
fn add_within(limit: Size, edit text: Text, more: Str) {
  if text.size + more.size > limit {
    whole_lines = text.last_bytes(limit / 2).cut('\n').1 else ""
    text = gap + whole_lines
  }

  text.add(more)
}

// Whether held news has waited long enough.
pub fn Outbox.is_due(self, now: MonotonicTime) -> Bool {
  @held != "" and @allowance.remaining(pace, now) >= @held.size + reserve
}

// Takes all the held news if the allowance covers it, and otherwise none.
fn Outbox.release(edit self, now: MonotonicTime) -> Text {
  decision = @allowance.try_take_many(pace, now, @held.size) catch _ {
    panic("held news is larger than the whole allowance")
  }

  if decision is :allowed { replace(edit @held, "") } else { "" }
}

// Makes up for the news of getting ready for a dance, so that no run of quick dances is a flood.
pub fn Outbox.allow_for_dance(edit self, now: MonotonicTime) {
  @allowance.refund(pace, now, dance_refund)
}

pub fn Outbox.drain(edit self, now: MonotonicTime) -> Parcel {
  text = if @text == "" and @is_due(now) { @release(now) } else { replace(edit @text, "") }
  Parcel { text, is_last: @is_last }
}

pub fn Outbox.close(edit self, last_words: Str) {
  if not @is_last { @text.add(replace(edit @held, "") + last_words) }
  @is_last = true
}
