// How long a guest has been silent, and what has to be done about it.

const patience = 25m  // until the warning
const grace = 5m      // from the warning to the goodbye

pub type Verdict = let_be | warn | dismiss

pub type Silence {
  pub readonly since: MonotonicTime,
  pub readonly warned_at: MonotonicTime? = none,
}
  claim if @warned_at is some(time) { time - @since >= 25m }

pub fn Silence.new(since: MonotonicTime) -> Silence { Silence { since } }

// The grace counts from the warning, so one that's late still gives its five minutes.
pub fn Silence.is_due(self, now: MonotonicTime) -> Bool {
  if @warned_at is some(time) { now - time >= grace } else { now - @since >= patience }
}

// The caller has to pass a warning on, since it isn't given again.
pub fn Silence.judge(edit self, now: MonotonicTime) -> Verdict {
  claim (result is :warn) == (old @warned_at is none and now - @since >= 25m)
  claim (result is :dismiss) == (old @warned_at is some(time) and now - time >= 5m)
  claim @since == old @since
  claim @warned_at == if result is :warn { some(now) } else { old @warned_at }

  // Nobody is dismissed before their half hour is up.
  claim if result is :dismiss { now - @since >= 30m }

  if not @is_due(now) { return :let_be }
  if @warned_at is not none { return :dismiss }
  @warned_at = now
  :warn
}

test "a warning that's late still gives five minutes" {
  start = MonotonicTime.distant_past()
  var silence = Silence.new(start)
  expect silence.judge(start + 2h) == :warn
  expect silence.judge(start + 2h + 299s) == :let_be
  expect silence.judge(start + 2h + 5m) == :dismiss
}
