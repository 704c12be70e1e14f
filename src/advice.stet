// What the library has for a particular car, which its owner can read without waiting for an
// expert.
import server/backend { User }
import ../share/matching { Fit }
import ../share/topics { Topic }
import ./access
import ./answers
import ./offers { Offers }
import ./roles { Role }
import ./state { Description, State }

pub data Verdict { key car_id: Text, car: Description, fit: Fit }

// With no topic, it covers them all.
export query for_car(user: User, db: State, id: Text, topic: Topic?) -> Offers {
  claim succeeds
    == (db.cars.row(id) is some(car) and (car.owner == user.id or user.role == Role.expert.rank()))

  claim if succeeds {
    every answer_id: Text {
      result.lists(answer_id) == any wanted: Topic {
        (topic else wanted) == wanted and db.has_advice(answer_id, wanted, id)
      }
    }
  }

  claim if succeeds {
    every offer in result.fitting { offer.is_true_to(db) }
  }

  topics = Topic.all.filter(it => topic is none or topic == it)
  offers.offers(db, user, topics, access.car(db, user, id), [])
}

// Whether an answer is right for each of the user's own cars. A withdrawn one is right for none.
export query verdicts(user: User, db: State, answer_id: Text) -> List<Verdict> {
  claim if succeeds and db.answers.row(answer_id) is some(saved) {
    every verdict in result {
      (verdict.fit is :fits) == db.has_advice(answer_id, saved.advice.topic, verdict.car_id)
    }
  }

  answer = answers.find(db, answer_id).answer
  if answer.is_withdrawn { return [] }
  access.own_cars(db, user).map(found => Verdict {
    car_id: found.id,
    car: found.car.description,
    fit: matching.fit(answer.advice.scope, found.car.stamps),
  })
}
