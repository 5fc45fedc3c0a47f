// The viewing stand at one geyser: the window on its sign, its visitors and what it has earned.
import ./crowd { Crowd, Trust }
import ./window { Verdict, Window, points }

// A window has good notice if it's posted at least this long before it opens.
pub const good_notice_minutes = 60

// How a window turned out, and the minute at which that became known.
pub data Outcome {
  window: Window,
  had_good_notice: Bool,
  verdict: Verdict,
  at: Size,
  visitors: Size,
  points: Size,
}

pub type Stand {
  pub readonly window: Window? = none,
  // Whether the window on the sign has good notice, which the board shows as a star.
  pub readonly has_good_notice: Bool = false,
  pub readonly crowd: Crowd,
  // The visitors who were here when the latest eruption began. They leave when it's over.
  pub readonly audience: Size = 0,
  pub readonly points: Size = 0,
  pub readonly outcomes: List<Outcome> = [],
}
  // Every point is accounted for by a window that came true.
  claim @points == @outcomes.sum(outcome => outcome.points)
  claim every outcome in @outcomes { is_fair(outcome) }

  // A star comes off the sign with its window, so it can't earn a second bonus.
  claim if @has_good_notice { @window is not none }

spec fn is_fair(outcome: Outcome) -> Bool {
  Window { opens, width } = outcome.window
  bonus = if outcome.had_good_notice { width.bonus } else { 0 }
  in_full = width.prize + min(outcome.visitors, width.draw) + bonus
  pay = if width.stepped(-1) is some(narrower) { min(in_full, narrower.prize) } else { in_full }
  match outcome.verdict {
    :early => outcome.at < opens and outcome.points == 0
    :late => outcome.at > opens + width.minutes and outcome.points == 0
    :correct => opens <= outcome.at <= opens + width.minutes and outcome.points == pay
  }
}

// Of any two correct windows, at any geysers and in any seasons, the narrower was paid no less.
pub proof fn narrower_was_paid_no_less(one: Stand, other: Stand) {
  claim every narrow in one.outcomes {
    every wide in other.outcomes {
      if narrow.verdict is :correct and narrow.window.width.minutes < wide.window.width.minutes {
        narrow.points >= wide.points
      }
    }
  }
}

pub fn Stand.new() -> Stand { Stand { crowd: Crowd.new() } }

pub fn Stand.is_locked(self, now: Size) -> Bool {
  // It's locked from the very minute that it opens, and no sooner.
  claim result == (@window is some(posted) and posted.opens <= now)

  @window is some(posted) and posted.has_opened(now)
}

// Puts a window on the sign, or clears it. The visitors stay for as long as their patience lasts.
pub fn Stand.set_window(edit self, window: Window?, now: Size) {
  proved require not @is_locked(now)

  // The window that's already on the sign keeps the notice that it had.
  if window == @window { return }
  @window = window
  @has_good_notice = window is some(posted) and posted.opens - now >= good_notice_minutes
}

// Returns the window's verdict if this minute decides it, in which case it comes off the sign.
pub fn Stand.pass_minute(edit self, now: Size, eruption_starts: Bool, trust: Trust) -> Verdict? {
  claim follows(old self, self, now, eruption_starts)

  // A window that comes off the sign is recorded, with the verdict that's returned.
  claim (result is not none) == (old @window is not none and @window is none)
  claim if result is some(verdict) {
    @outcomes.last() is some(outcome)
      and @outcomes == old @outcomes + [outcome]
      and some(outcome.window) == old @window
      and outcome.had_good_notice == old @has_good_notice
      and (outcome.verdict, outcome.at, outcome.visitors) == (verdict, now, (old @crowd).size())
  } else {
    @outcomes == old @outcomes
  }

  // Its visitors come and go as they should, with a window on the sign or without.
  claim visitors_follow(old self, self, now, eruption_starts)
  claim eruption_starts or (old @crowd).keeps_to_trust(@crowd, now, @window, trust)

  verdict = @settle(now, eruption_starts)
  if eruption_starts { @audience = replace(edit @crowd, Crowd.new()).size() }
  @crowd.pass_minute(now, @window, trust)
  verdict
}

fn Stand.settle(edit self, now: Size, eruption_starts: Bool) -> Verdict? {
  window = try @window
  verdict = try window.verdict(now, eruption_starts)
  visitors = @crowd.size()
  had_good_notice = @has_good_notice
  earned = if verdict is :correct { points(window.width, visitors, had_good_notice) } else { 0 }
  @outcomes.push(Outcome { window, had_good_notice, verdict, at: now, visitors, points: earned })
  @points += earned
  @window = none
  @has_good_notice = false
  verdict
}

// What a minute may do to a stand. Its window and its star stay as they are until the geyser erupts
// or the window has run out, and then it's gone. It pays just if the eruption starts inside it.
pub spec fn follows(before: Stand, after: Stand, now: Int, eruption_starts: Bool) -> Bool {
  posted = before.window else return after.window is none and after.points == before.points
  closes = posted.opens + posted.width.minutes
  is_decided = eruption_starts or now > closes
  is_correct = eruption_starts and posted.opens <= now <= closes
  pay = if is_correct {
    points(posted.width, before.crowd.size(), before.has_good_notice)
  } else {
    0
  }

  after.points == before.points + pay
    and if is_decided {
      after.window is none
    } else {
      after.window == some(posted) and after.has_good_notice == before.has_good_notice
    }
}

// What a minute may do to a stand's visitors. An eruption takes them all, and otherwise they stay
// for just as long as their patience lasts.
pub spec fn visitors_follow(before: Stand, after: Stand, now: Int, eruption_starts: Bool) -> Bool {
  if eruption_starts {
    after.audience == before.crowd.size() and after.crowd.size() == 0
  } else {
    after.audience == before.audience and before.crowd.may_become(after.crowd, now, after.window)
  }
}
