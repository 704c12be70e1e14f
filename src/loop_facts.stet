// What's true partway through the loops that edit rows. The proofs of the rules rest on these,
// and none of it runs.
part of state

// Nothing has changed, except that some of one member's questions have gone, with what was under
// them.
pub spec fn only_lost_questions_of(asker_id: Str, before: State, after: State) -> Bool {
  questions_kept = every id: Text {
    after.questions.row(id) == before.questions.row(id)
      or (after.questions.row(id) is none and before.questions.row(id)?.owner == asker_id)
  }

  threads_kept = every key: (Text, Text) {
    is_gone = after.questions.row(key.0) is none
    (after.posts.row(key) == before.posts.row(key) or (is_gone and after.posts.row(key) is none))
      and (after.report_cards.row(key) == before.report_cards.row(key)
        or (is_gone and after.report_cards.row(key) is none))
  }

  questions_kept and threads_kept
}

// Some questions that were with their askers may now be waiting. The others are as they were.
pub spec fn only_sent_back(before: State, after: State) -> Bool {
  every id: Text {
    match (before.questions.row(id), after.questions.row(id)) {
      (some(was), some(now)) => was == now
        or (was.owner == now.owner
          and has_same_wording(contents(was), contents(now))
          and contents(was).status is :replied
          and contents(now).status is :waiting
          and contents(now).solved_by is none)
      (was, now) => was is none and now is none
    }
  }
}

// Some of one member's questions may have a new status, and new posts which say that a number has
// changed. The other questions and posts are as they were.
pub spec fn only_noted_by(asker_id: Str, signature: Signed, before: State, after: State) -> Bool {
  questions_kept = every id: Text {
    match (before.questions.row(id), after.questions.row(id)) {
      (some(was), some(now)) => was == now
        or (was.owner == asker_id
          and now.owner == asker_id
          and has_same_wording(contents(was), contents(now))
          and contents(now).solved_by is none)
      (was, now) => was is none and now is none
    }
  }

  posts_kept = every key: (Text, Text) {
    after.posts.row(key) == before.posts.row(key)
      or (before.posts.row(key) is none
        and after.posts.row(key) is some(post)
        and post.owner == asker_id
        and before.questions.row(key.0)?.owner == asker_id
        and contents(post).signed == signature
        and contents(post).event is :renumbered(_))
  }

  questions_kept and posts_kept
}

pub proof fn notes_add_up(
  asker_id: Str,
  signature: Signed,
  first: State,
  second: State,
  third: State,
) {
  claim if only_noted_by(asker_id, signature, first, second)
      and only_noted_by(asker_id, signature, second, third) {
    only_noted_by(asker_id, signature, first, third)
  }
}
