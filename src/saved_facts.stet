// What claims read of the private rows. These go straight to the tables, and not through
// access.stet, so that a slip there is noticed. None of it runs.
part of state

pub spec fn State.saved_car(self, id: Str) -> Car? {
  stored = try @cars.row(id)
  contents(stored)
}

// The car now has this stamp on one assembly, and its other two are as they were. So is every other
// car.
pub spec fn is_restamped(
  before: State,
  after: State,
  id: Str,
  assembly: Assembly,
  stamp: Stamp,
) -> Bool {
  after.cars.differs_only_at(before.cars, id)
    and before.saved_car(id) is some(was)
    and after.saved_car(id)?.stamps == match assembly {
      :chassis => Stamps { ..was.stamps, chassis: stamp }
      :engine => Stamps { ..was.stamps, engine: stamp }
      :axle => Stamps { ..was.stamps, axle: stamp }
    }
}

pub spec fn State.saved_question(self, id: Str) -> Question? {
  stored = try @questions.row(id)
  contents(stored)
}

pub spec fn State.saved_post(self, question_id: Str, id: Str) -> Post? {
  stored = try @posts.row((question_id, id))
  contents(stored)
}

pub spec fn State.saved_report_card(self, question_id: Str, answer_id: Str) -> ReportCard? {
  stored = try @report_cards.row((question_id, answer_id))
  contents(stored)
}

pub spec fn State.is_in_review(self, question_id: Str, answer_id: Str) -> Bool {
  @saved_report_card(question_id, answer_id) is some(card) and card.reviewed is none
}

// Whether a post is a message or a report from its question's asker.
pub spec fn State.is_remark(self, question_id: Str, id: Str) -> Bool {
  @saved_post(question_id, id) is some(post)
    and @questions.row(question_id)?.owner == post.signed.by
    and post.event is :message(_) | :misfit(_)
}

pub spec fn State.was_sent(self, question_id: Str, answer_id: Str) -> Bool {
  any post_id: Text {
    @saved_post(question_id, post_id) is some(post)
      and post.event is :answer(sent)
      and sent.answer_id == answer_id
  }
}

// Whether a current answer on this topic fits the assemblies that are in the car now. Those that
// were taken out are in `swaps`, which this doesn't read.
pub spec fn State.has_advice(self, answer_id: Str, topic: Topic, car_id: Str) -> Bool {
  @answers.row(answer_id) is some(answer)
    and not answer.is_withdrawn
    and answer.advice.topic == topic
    and @saved_car(car_id) is some(car)
    and matching.fits(answer.advice.scope, car.stamps)
}

// Whether one of a car's assemblies has or had these digits, or a report about the car has them.
pub spec fn State.is_number_of(self, car_id: Str, number: Int) -> Bool {
  car = @saved_car(car_id) else return false
  car.stamps.chassis.number == number
    or car.stamps.engine.number == number
    or car.stamps.axle.number == number
    or (any swap in car.swaps { swap.removed.number == number })
    or any question_id: Text, answer_id: Text {
      @saved_question(question_id)?.car_id == car_id
        and @saved_report_card(question_id, answer_id) is some(card)
        and any report in card.reports { report.stamp.number == number }
    }
}

// The answer has gained a range that's just one of the numbers of this question's car.
pub spec fn gives_number_away(
  before: State,
  after: State,
  answer_id: Str,
  question_id: Str,
) -> Bool {
  range = after.answers.row(answer_id)?.advice.scope.range else return false
  question = before.saved_question(question_id) else return false
  range.last == range.first
    and before.answers.row(answer_id)?.advice.scope.range != range
    and before.is_number_of(question.car_id, range.first)
}

// Only the parts that answers name have changed. Their advice, revisions and bylines are as they
// were, and so is every other table.
pub spec fn is_only_filed(before: State, after: State) -> Bool {
  identical(after, State { ..before, answers: after.answers }) and every id: Text {
    match (before.answers.row(id), after.answers.row(id)) {
      (some(was), some(now)) => now == Answer { ..was, part_id: now.part_id }
      (was, now) => was is none and now is none
    }
  }
}

// What filing must never do to a member.
pub proof fn filing_leaves_members_alone(before: State, after: State) {
  require is_only_filed(before, after)

  claim every answer_id: Text, topic: Topic, car_id: Text {
    after.has_advice(answer_id, topic, car_id) == before.has_advice(answer_id, topic, car_id)
  }

  claim every question_id: Text, id: Text {
    after.saved_question(question_id) == before.saved_question(question_id)
      and after.saved_post(question_id, id) == before.saved_post(question_id, id)
      and after.saved_report_card(question_id, id) == before.saved_report_card(question_id, id)
  }
}

// Every answer's part exists, and belongs to its topic.
spec fn State.is_filed_properly(self) -> Bool {
  every id: Text {
    if @answers.row(id) is some(answer) and answer.part_id is some(part_id) {
      @parts.row(part_id)?.topic == answer.advice.topic
    }
  }
}

pub proof fn a_new_library_is_filed_properly() { claim State {}.is_filed_properly() }
