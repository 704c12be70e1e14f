// What claims read of the private rows. These go straight to the tables, and not through
// access.stet, so that a slip there is noticed. None of it runs.
part of state

pub spec fn State.saved_car(self, id: Str) -> Car? {
  stored = try @cars.row(id)
  contents(stored)
}

// The car now has this stamp on one assembly, and its other two are as they were. So is every other
// car.
pub spec fn is_restamped(
  before: State,
  after: State,
  id: Str,
  assembly: Assembly,
  stamp: Stamp,
) -> Bool {
  after.cars.differs_only_at(before.cars, id)
    and before.saved_car(id) is some(was)
    and after.saved_car(id)?.stamps == match assembly {
      :chassis => Stamps { ..was.stamps, chassis: stamp }
      :engine => Stamps { ..was.stamps, engine: stamp }
      :axle => Stamps { ..was.stamps, axle: stamp }
    }
}

pub spec fn State.saved_question(self, id: Str) -> Question? {
  stored = try @questions.row(id)
  contents(stored)
}

pub spec fn State.saved_post(self, question_id: Str, id: Str) -> Post? {
  stored = try @posts.row((question_id, id))
  contents(stored)
}

pub spec fn State.saved_report(self, question_id: Str, answer_id: Str) -> Report? {
  stored = try @reports.row((question_id, answer_id))
  contents(stored)
}

pub spec fn State.was_sent(self, question_id: Str, answer_id: Str) -> Bool {
  any post_id: Text {
    @saved_post(question_id, post_id) is some(post)
      and post.event is :answer(sent)
      and sent.answer_id == answer_id
  }
}

// Whether a current answer on this topic fits the assemblies that are in the car now. Those that
// were taken out are in `swaps`, which this doesn't read.
pub spec fn State.has_advice(self, answer_id: Str, topic: Topic, car_id: Str) -> Bool {
  @answers.row(answer_id) is some(answer)
    and not answer.is_withdrawn
    and answer.advice.topic == topic
    and @saved_car(car_id) is some(car)
    and matching.fits(answer.advice.scope, car.stamps)
}
