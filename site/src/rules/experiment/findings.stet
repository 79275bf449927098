// What an experiment's days show. None of it is stored.
part of experiment

pub fn Experiment.totals(self) -> day.Totals {
  // Both versions are added up over the very same days.
  spec kept = @days.filter(it => it.excluded_for is none)

  claim never panics
  claim result.a.visitors == kept.sum(it => it.a.visitors)
  claim result.b.visitors == kept.sum(it => it.b.visitors)
  claim result.a.signups == kept.sum(it => it.a.signups)
  claim result.b.signups == kept.sum(it => it.b.signups)

  proof overflow.calendar_runs_out(@days)
  day.totals(@counted_days())
}

pub fn Experiment.evidence(self) -> F64 {
  // It's over the counted days alone, and it's where the chart and the log end.
  claim identical(result, evidence.added_up(@plan, @days.filter(it => it.excluded_for is none)))
  claim identical(result, evidence.steps(@plan, @days).last()?.so_far else 0.0)

  evidence.total(@plan, @counted_days())
}

// This is the verdict that the page shows, whether the experiment is running or finished.
pub fn Experiment.verdict(self) -> Verdict {
  spec kept = @days.filter(it => it.excluded_for is none)
  spec is_flagged = split.is_past_a_limit(kept, @plan.share_b)
  spec is_allowed = kept.size >= 7 and not is_flagged

  claim never panics
  claim result == verdict.judge(@plan, @days)

  // No winner is declared before a full week, or while the traffic split is flagged.
  claim (result == :check_split) == is_flagged
  claim (result == :first_week) == (kept.size < 7 and not is_flagged)
  claim (result == :switch_to_b) == (is_allowed and @evidence() >= @plan.upper_line())
  claim (result == :keep_a) == (is_allowed and @evidence() <= @plan.lower_line())

  // Advice to keep A always has a "B against A" figure to end with.
  claim if result == :keep_a { @totals().lift() is not none }

  proof overflow.calendar_runs_out(@days)

  proof keeping_a_has_a_figure(self)

  // These bounds keep the proof that nothing overflows short.
  prove kept.size <= overflow.most_days
  prove 0 <= kept.sum(it => it.a.visitors) <= overflow.most_visitors
  prove 0 <= kept.sum(it => it.b.visitors) <= overflow.most_visitors
  verdict.judge(@plan, @days)
}

// The lower line is below even odds, and the path can't get there without what the figure needs.
proof fn keeping_a_has_a_figure(experiment: Experiment) {
  spec kept = experiment.days.filter(it => it.excluded_for is none)

  claim if evidence.added_up(experiment.plan, kept) <= experiment.plan.lower_line() {
    0 < kept.sum(it => it.a.signups) <= kept.sum(it => it.a.visitors)
      and kept.sum(it => it.b.visitors) > 0
  }
}

pub fn Experiment.likely_range(self) -> LikelyRange {
  // It never disagrees with the verdict that it's shown beside.
  claim (result.ends() is some(ends) and ends.low >= 0) == (@verdict() == :switch_to_b)
  claim (result.ends()?.high is some(high) and high <= @plan.lift) == (@verdict() == :keep_a)

  likely.range(@plan, @days)
}

// Time's up only takes the place of "keep going", so a limit hides no winner and no flagged split.
pub fn Experiment.is_out_of_time(self) -> Bool {
  spec kept = @days.filter(it => it.excluded_for is none)
  spec is_flagged = split.is_past_a_limit(kept, @plan.share_b)

  claim result == (@limit is some(limit) and kept.size >= limit and @verdict() == :keep_going)
  claim if result {
    kept.size >= 7 and not is_flagged and not @verdict().names_winner()
  }

  @days_to_limit() is some(left) and left <= 0 and @verdict() == :keep_going
}

// In counted days. It's negative once she has gone past the limit.
pub fn Experiment.days_to_limit(self) -> Int? { (try @limit) - @counted_days().size }

pub fn Experiment.doubts(self) -> List<Doubt> { doubts.about(@plan, @days) }
