// The rules about saved data. They run after every change, and one that's broken saves nothing.
// Each `proved require` also has `stet prove` show that no mutation can break its rule.
part of state

pub State is saved_state.Stored {
  keeps_members = true
  keeps_jobs = true
  staff_role = Role.admin.rank()  // An export that takes `Staff` is only for admins.

  fn rules(before: State, after: State, edit tx: Tx) {
    // A new table won't compile until it's listed here, as a reminder to give it rules.
    State {
      names,
      series,
      parts,
      cars,
      answers,
      agreements,
      disabled,
      questions: _,
      posts: _,
      report_cards: _,
    } = after

    is_expert = roles.is_expert(tx.role)

    only_own_name = names.all_changes(before.names, (user_id, _, _) => user_id == tx.user_id)
    tx.guard_rule(
      "only an admin sets someone else's name",
      only_own_name or tx.role >= Role.admin.rank(),
    )

    tx.guard_rule(
      "someone is only listed as disabled, or unlisted, as their account says",
      disabled.all_changes(before.disabled, (user_id, _, now) => {
        (now is not none) == (tx.members.get(user_id)?.disabled == true)
      }),
    )

    kept_series_by_experts = tx.keeps_rule(
      "only an expert changes the number series",
      series.all_changes(before.series, (_, _, _) => is_expert),
    )
    proved require kept_series_by_experts

    kept_series_last = tx.keeps_rule(
      "a series is never removed, or moved to another assembly",
      series_last(before, after),
    )
    proved require kept_series_last

    kept_parts_by_experts = tx.keeps_rule(
      "only an expert changes the parts",
      parts.all_changes(before.parts, (_, _, _) => is_expert),
    )
    proved require kept_parts_by_experts

    kept_parts_in_place =
      tx.keeps_rule("a part is never moved to another topic", parts_stay_in_place(before, after))
    proved require kept_parts_in_place

    kept_part_names = tx.keeps_rule(
      "no part is named like the heading for answers with none",
      parts.all_new_values(
        before.parts,
        it => it.name,
        name => unicode.name_key(name) != unicode.name_key(no_part.label),
      ),
    )
    proved require kept_part_names

    kept_own_cars = tx.keeps_rule(
      "only its owner adds, changes or removes a car",
      cars.all_old_rows(before.cars, car => car.owner == tx.user_id)
        and cars.all_new_values(before.cars, car => car.owner, owner => owner == tx.user_id),
    )
    proved require kept_own_cars

    kept_answers_by_experts = tx.keeps_rule(
      "only an expert changes an answer, and none is deleted",
      answers.all_changes(before.answers, (_, _, now) => is_expert and now is not none),
    )
    proved require kept_answers_by_experts

    kept_answers_signed = tx.keeps_rule(
      "an answer is signed by whoever wrote it, and by whoever revised it",
      answers_are_signed(before, after, signed(tx)),
    )
    proved require kept_answers_signed

    kept_revisions = tx.keeps_rule(
      "an answer's revision goes up when its advice changes, and otherwise stays",
      revisions_follow_advice(before, after),
    )
    proved require kept_revisions

    kept_scopes = tx.keeps_rule(
      "an answer names a series of its own assembly",
      scopes_are_listed(before, after),
    )
    proved require kept_scopes

    kept_filings = tx.keeps_rule(
      "an answer only names a part of its own topic",
      filings_are_listed(before, after),
    )
    proved require kept_filings

    kept_named_parts = tx.keeps_rule(
      "a part isn't removed while an answer names it",
      named_parts_last(before, after),
    )
    proved require kept_named_parts

    // Between them, the last two rules and the one against moving a part see to this.
    if not tx.skips_proof {
      proved require if before.is_filed_properly() { after.is_filed_properly() }
    }

    kept_agreements = tx.keeps_rule(
      "only an expert settles an overlap, in their own name",
      agreements.all_changes(
        before.agreements,
        (_, _, now) => is_expert and now?.signed == signed(tx),
      ),
    )
    proved require kept_agreements

    kept_agreed_revisions = tx.keeps_rule(
      "an overlap is only settled for both answers as they stand",
      agreements_are_current(before, after),
    )
    proved require kept_agreed_revisions

    kept_askers = tx.keeps_rule(
      "only a car's owner asks about it, and only they close, reopen or remove the question",
      questions_are_their_askers(before, after, tx.user_id, is_expert),
    )
    proved require kept_askers

    kept_credits = tx.keeps_rule(
      "an answer is only credited by closing the question",
      only_closed_questions_credit(before, after),
    )
    proved require kept_credits

    kept_posts = tx.keeps_rule(
      "only the asker and the experts post, in their own names, and no post is rewritten",
      posts_are_honest(before, after, signed(tx), is_expert),
    )
    proved require kept_posts

    kept_fit = tx.keeps_rule(
      "only an expert sends an answer, and only a current one that fits an open question's car",
      sent_answers_fit(before, after, is_expert),
    )
    proved require kept_fit

    kept_sides = tx.keeps_rule(
      "the asker and the experts each post only what's theirs to say",
      posts_come_from_their_side(before, after, tx.user_id),
    )
    proved require kept_sides

    kept_reports = tx.keeps_rule(
      "only the asker reports that an answer didn't fit, and only an expert reviews that",
      reports_are_their_askers(before, after, signed(tx), is_expert),
    )
    proved require kept_reports

    kept_for_review = tx.keeps_rule(
      "nothing that an asker reported is lost before an expert has dealt with it",
      reports_wait_for_review(before, after),
    )
    proved require kept_for_review

    kept_sequences = tx.keeps_rule(
      "a card's sequence goes up when its reports change, and never goes down",
      sequences_follow_reports(before, after),
    )
    proved require kept_sequences

    // An honest call can reach a limit in allowances.stet, so these tell the member what to do.
    tx.guard_rule(
      "a member's cars are limited",
      has_room_for_cars(before, after),
      message: "You have as many cars as one member can. Remove one to make room.",
    )

    tx.guard_rule(
      "a car's swaps are limited",
      has_room_for_swaps(before, after),
      message: "This car has as many swaps as its history can hold. Correct the number instead.",
    )

    tx.guard_rule(
      "a member's questions are limited",
      has_room_for_questions(before, after),
      message: "You've asked as many questions as one member can. Removing a car deletes those about it.",
    )

    tx.guard_rule(
      "a question's posts are limited",
      has_room_in_question(before, after),
      message: "One of your questions is full. Close it, and ask a new one if you need to.",
    )

    tx.guard_rule(
      "a member's posts are limited",
      has_room_for_posts(before, after),
      message: "Your questions hold as much as one member's can. Close them to change a car's numbers, or remove a car to make room.",
    )
  }
}

// The rules have to look inside every row. This isn't `pub`, so no query can.
fn contents<T>(stored: Private<T>) -> read T {
  from stored

  stored.read(private_rows.read_as(stored.owner)) else panic("it's read as its own owner")
}

// Cars and answers refer to a series, and rely on its assembly.
fn series_last(before: State, after: State) -> Bool {
  after.series.all_changes(before.series, (_, was, now) => {
    was is none or was?.assembly == now?.assembly
  })
}

fn parts_stay_in_place(before: State, after: State) -> Bool {
  after.parts.all_changes(before.parts, (_, was, now) => {
    was is none or now is none or was?.topic == now?.topic
  })
}

// Withdrawing an answer, or putting it back, leaves both of its signatures alone.
fn answers_are_signed(before: State, after: State, signature: Signed) -> Bool {
  after.answers.all_changes(before.answers, (_, was, now) => {
    answer = now else return true
    earlier = was else return answer.written == signature and answer.revised is none
    revised = if answer.advice == earlier.advice { earlier.revised } else { some(signature) }
    answer.written == earlier.written and answer.revised == revised
  })
}

// Agreements, reports and threads name a revision, so each has to stand for one wording for good.
fn revisions_follow_advice(before: State, after: State) -> Bool {
  after.answers.all_changes(before.answers, (_, was, now) => {
    (some(earlier), some(answer)) = (was, now) else return true
    if answer.advice == earlier.advice {
      answer.revision == earlier.revision
    } else {
      answer.revision > earlier.revision
    }
  })
}

// One for a revision that's still to come would hide an overlap that nobody has read.
fn agreements_are_current(before: State, after: State) -> Bool {
  after.agreements.all_changes(before.agreements, (ids, _, now) => {
    agreement = now else return true
    after.answers.get(ids.0)?.revision == agreement.revisions.0
      and after.answers.get(ids.1)?.revision == agreement.revisions.1
  })
}

fn scopes_are_listed(before: State, after: State) -> Bool {
  after.answers.all_new_values(
    before.answers,
    answer => answer.advice.scope,
    scope => after.is_series_of(scope.series_id, scope.assembly),
  )
}

fn filings_are_listed(before: State, after: State) -> Bool {
  after.answers.all_new_values(
    before.answers,
    answer => (answer.part_id, answer.advice.topic),
    ((part_id, topic)) => after.may_file_under(part_id, topic),
  )
}

fn named_parts_last(before: State, after: State) -> Bool {
  after.parts.all_changes(before.parts, (id, _, now) => {
    now is not none or after.answers.count_by(it => it.part, id) == 0
  })
}

fn questions_are_their_askers(before: State, after: State, user_id: Str, is_expert: Bool) -> Bool {
  after.questions.all_changes(before.questions, (_, was, now) => {
    stored = now else return was?.owner == user_id
    question = contents(stored)
    is_asker = stored.owner == user_id
    stored_earlier = was else return is_asker and after.cars.get(question.car_id)?.owner == user_id
    earlier = contents(stored_earlier)
    stays_open = earlier.status is not :closed and question.status is not :closed
    stored.owner == stored_earlier.owner
      and has_same_wording(earlier, question)
      and (is_asker or (is_expert and stays_open))
  })
}

fn has_same_wording(one: Question, other: Question) -> Bool {
  (one.car_id, one.asked_at) == (other.car_id, other.asked_at)
    and one.title == other.title
    and one.details == other.details
}

// An expert can't close a question, or change a closed one, so only its asker credits an answer.
fn only_closed_questions_credit(before: State, after: State) -> Bool {
  after.questions.all_changes(before.questions, (_, _, now) => {
    stored = now else return true
    contents(stored).solved_by is none or contents(stored).status is :closed
  })
}

// A post belongs to the question's asker, whoever wrote it, and only goes when its question does.
fn posts_are_honest(before: State, after: State, signature: Signed, is_expert: Bool) -> Bool {
  after.posts.all_changes(before.posts, (key, was, now) => {
    asker_id = after.questions.get(key.0)?.owner
    post = now else return asker_id is none
    was is none
      and asker_id == post.owner
      and contents(post).signed == signature
      and (post.owner == signature.by or is_expert)
  })
}

// An expert who asks about their own car is just its asker.
fn posts_come_from_their_side(before: State, after: State, user_id: Str) -> Bool {
  after.posts.all_changes(before.posts, (_, _, now) => {
    post = now else return true
    match contents(post).event {
      :message(_) => true
      :answer(_) | :moved(_) => post.owner != user_id
      :misfit(_) | :renumbered(_) | :closed | :reopened => post.owner == user_id
    }
  })
}

fn sent_answers_fit(before: State, after: State, is_expert: Bool) -> Bool {
  after.posts.all_changes(before.posts, (key, _, now) => {
    post = now else return true
    :answer(sent) = contents(post).event else return true
    question = before.questions.get(key.0) else return false
    car = after.cars.get(contents(question).car_id) else return false
    answer = after.answers.get(sent.answer_id) else return false
    is_expert
      and contents(question).status is not :closed
      and not answer.is_withdrawn
      and sent.revision == answer.revision
      and matching.fits(answer.advice.scope, contents(car).stamps)
  })
}

fn reports_are_their_askers(
  before: State,
  after: State,
  signature: Signed,
  is_expert: Bool,
) -> Bool {
  after.report_cards.all_changes(before.report_cards, (key, was, now) => {
    asker_id = after.questions.get(key.0)?.owner
    stored = now else return asker_id is none
    card = contents(stored)
    reviewed = card.reviewed else return stored.owner == signature.by and asker_id == stored.owner
    earlier = was else return false
    is_expert
      and reviewed == signature
      and stored.owner == earlier.owner
      and card == ReportCard { ..contents(earlier), reviewed }
  })
}

// The rule above only lets a card be removed along with its question.
fn reports_wait_for_review(before: State, after: State) -> Bool {
  after.report_cards.all_changes(before.report_cards, (_, was, now) => {
    (some(stored_earlier), some(stored)) = (was, now) else return true
    (earlier, card) = (contents(stored_earlier), contents(stored))
    earlier.reviewed is not none
      or card.reports == earlier.reports
      or card.reports == earlier.reports + [card.latest()]
  })
}

// "Dealt with" names a place in the sequence, so each has to stand for one list of reports for
// good.
fn sequences_follow_reports(before: State, after: State) -> Bool {
  after.report_cards.all_changes(before.report_cards, (_, was, now) => {
    (some(stored_earlier), some(stored)) = (was, now) else return true
    (earlier, card) = (contents(stored_earlier), contents(stored))
    card.sequence > earlier.sequence
      or (card.sequence == earlier.sequence and card.reports == earlier.reports)
  })
}
