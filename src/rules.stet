// The rules about saved data. They run after every change, and one that's broken saves nothing.
// Each `proved require` also has `stet prove` show that no mutation can break its rule.
part of state

pub State is saved_state.Stored {
  keeps_members = true
  keeps_jobs = true
  staff_role = Role.admin.rank()  // An export that takes `Staff` is only for admins.

  fn rules(before: State, after: State, edit tx: Tx) {
    // A new table won't compile until it's listed here, as a reminder to give it rules.
    State { names, series, cars, answers, agreements } = after
    is_expert = roles.is_expert(tx.role)

    only_own_name = names.all_changes(before.names, (user_id, _, _) => user_id == tx.user_id)
    tx.guard_rule(
      "only an admin sets someone else's name",
      only_own_name or tx.role >= Role.admin.rank(),
    )

    kept_series_by_experts = tx.keeps_rule(
      "only an expert changes the number series",
      series.all_changes(before.series, (_, _, _) => is_expert),
    )
    proved require kept_series_by_experts

    kept_series_last = tx.keeps_rule(
      "a series is never removed, or moved to another assembly",
      series_last(before, after),
    )
    proved require kept_series_last

    kept_own_cars = tx.keeps_rule(
      "only its owner adds, changes or removes a car",
      cars.all_old_rows(before.cars, car => car.owner == tx.user_id)
        and cars.all_new_values(before.cars, car => car.owner, owner => owner == tx.user_id),
    )
    proved require kept_own_cars

    kept_answers_by_experts = tx.keeps_rule(
      "only an expert changes an answer, and none is deleted",
      answers.all_changes(before.answers, (_, _, now) => is_expert and now is not none),
    )
    proved require kept_answers_by_experts

    kept_answers_signed = tx.keeps_rule(
      "an answer is signed by whoever wrote it, and by whoever revised it",
      answers_are_signed(before, after, tx.user_id),
    )
    proved require kept_answers_signed

    kept_scopes = tx.keeps_rule(
      "an answer names a series of its own assembly",
      scopes_are_listed(before, after),
    )
    proved require kept_scopes

    kept_agreements = tx.keeps_rule(
      "only an expert settles an overlap, in their own name",
      agreements.all_changes(
        before.agreements,
        (_, _, now) => is_expert and now?.signed.by == tx.user_id,
      ),
    )
    proved require kept_agreements
  }
}

// Cars and answers refer to a series, and rely on its assembly.
fn series_last(before: State, after: State) -> Bool {
  after.series.all_changes(before.series, (_, was, now) => {
    was is none or was?.assembly == now?.assembly
  })
}

fn answers_are_signed(before: State, after: State, user_id: Str) -> Bool {
  after.answers.all_changes(before.answers, (_, was, now) => {
    answer = now else return true
    earlier = was else return answer.written.by == user_id
    is_revised = answer.revised?.by == user_id and answer.revision > earlier.revision
    answer.written == earlier.written and (answer.advice == earlier.advice or is_revised)
  })
}

fn scopes_are_listed(before: State, after: State) -> Bool {
  after.answers.all_new_values(
    before.answers,
    answer => answer.advice.scope,
    scope => after.is_series_of(scope.series_id, scope.assembly),
  )
}
