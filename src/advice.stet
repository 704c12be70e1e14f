// What the library has for a particular car, which its owner can read without waiting for an
// expert.
import server/backend { User }
import ../share/matching { Fit }
import ../share/topics { Topic }
import ./access
import ./answers
import ./offers { Offers }
import ./state { Description, State }

pub data Verdict { key car_id: Text, car: Description, fit: Fit }

// With no topic, it covers them all.
export query for_car(user: User, db: State, id: Text, topic: Topic?) -> Offers {
  topics = Topic.all.filter(it => topic is none or topic == it)
  offers.offers(db, user, topics, access.car(db, user, id), [])
}

// Whether an answer is right for each of the user's own cars. A withdrawn one is right for none.
export query verdicts(user: User, db: State, answer_id: Text) -> List<Verdict> {
  answer = answers.find(db, answer_id).answer
  if answer.is_withdrawn { return [] }
  access.own_cars(db, user).map(found => Verdict {
    car_id: found.id,
    car: found.car.description,
    fit: matching.fit(answer.advice.scope, found.car.stamps),
  })
}
