import ../rules/plan { Plan }

// What a plan promises, in words.
pub view PlanSummary(plan: Plan) {
  <dl class="plan-summary">
    <div class="version-b">
      <dt>"Switch to B at {plan.caution.false_win_odds} to 1"</dt>
      <dd>
        "If B is no better than A, it gets there in at most 1 test in {plan.caution.false_win_odds}."
      </dd>
    </div>
    <div class="version-a">
      <dt>"Keep A at {plan.caution.miss_odds} to 1 against"</dt>
      <dd>
        "If B really is {plan.lift}% better, it's turned down in at most 1 test in {plan.caution.miss_odds}."
      </dd>
    </div>
  </dl>
}
