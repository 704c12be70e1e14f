// The rules about saved data. They run after every change, and one that's broken saves nothing.
// Each `proved require` also has `stet prove` show that no mutation can break its rule.
part of state

pub State is saved_state.Stored {
  keeps_members = true
  keeps_jobs = true
  staff_role = Role.admin.rank()  // An export that takes `Staff` is only for admins.

  fn rules(before: State, after: State, edit tx: Tx) {
    // A new table won't compile until it's listed here, as a reminder to give it rules.
    State { names, series, cars } = after
    is_expert = roles.is_expert(tx.role)

    only_own_name = names.all_changes(before.names, (user_id, _, _) => user_id == tx.user_id)
    tx.guard_rule(
      "only an admin sets someone else's name",
      only_own_name or tx.role >= Role.admin.rank(),
    )

    kept_series_by_experts = tx.keeps_rule(
      "only an expert changes the number series",
      series.all_changes(before.series, (_, _, _) => is_expert),
    )
    proved require kept_series_by_experts

    kept_series_last = tx.keeps_rule(
      "a series is never removed, or moved to another assembly",
      series_last(before, after),
    )
    proved require kept_series_last

    kept_own_cars = tx.keeps_rule(
      "only its owner adds, changes or removes a car",
      cars.all_old_rows(before.cars, car => car.owner == tx.user_id)
        and cars.all_new_values(before.cars, car => car.owner, owner => owner == tx.user_id),
    )
    proved require kept_own_cars
  }
}

// Cars and answers refer to a series, and rely on its assembly.
fn series_last(before: State, after: State) -> Bool {
  after.series.all_changes(before.series, (_, was, now) => {
    was is none or was?.assembly == now?.assembly
  })
}
