// Each test plays a scene twice, changing only a secret, and fails if any route then sends an
// outsider something different.
import calls { Edit, ExportCall }
import server/scenarios { TestClient, anonymous }
import server/two_worlds
import ../share/serials { Stamp }
import ./account { joined, signed_in }
import ./cars
import ./club { Club, new_club, new_tourer, stamp }
import ./feedback
import ./main { play }
import ./people { invited }
import ./questions
import ./replies
import ./state { Description }

test "only its owner and the experts can tell the last digits of a listed car's number"
    with scenarios {
  set_time_limit(5m)
  two_worlds.run(play, worlds => {
    club = new_club()
    list_the_tourer(club)
    (coil, id) = (club.write("Coil", club.series.ke, 12000, 12500), club.ask("Misfire"))
    outsiders = [member_with_a_car(club), signed_in("admin"), anonymous()]
    _ = worlds.secretly_either(
      owner: club.ann,
      outsiders: outsiders,
      () => club.ann.post_call(renumbering(club, 12001)),
      () => club.ann.post_call(renumbering(club, 12999)),
    )

    // Whether it fits is a clue too, so they try to have the answer sent, and to report it.
    seen = club.seen_answer(coil)
    for outsider in outsiders {
      _ = outsider.post_call(Server.replies.send(id, seen))
      _ = outsider.post_call(Server.feedback.report(id, seen, "No"))
    }
  })
}

test "only the asker and the experts can tell which answer a car was sent, or how it fared"
    with scenarios {
  set_time_limit(5m)
  two_worlds.run(play, worlds => {
    club = new_club()
    list_the_tourer(club)
    (coil, id) = (club.write("Coil", club.series.ke, 12340, 12349), club.ask("Misfire"))
    (seen, outsiders) = (club.seen_answer(coil), [member_with_a_car(club), signed_in("admin")])
    _ = worlds.secretly(owner: club.ann, outsiders: outsiders, () => {
      club.send(id, coil)
      club.report(id, coil)
      club.ann.post_call(Server.questions.say(id, "It's engine 12345."))
    })

    for outsider in outsiders {
      _ = outsider.post_call(Server.feedback.report(id, seen, "No"))
    }
  })
}

test "only an admin can tell what a member's email address is" with scenarios {
  set_time_limit(5m)
  two_worlds.run(play, worlds => {
    (admin, (bo, _)) = (signed_in("admin"), invited("bo"))
    _ = worlds.secretly_either(
      owner: admin,
      outsiders: [bo, anonymous()],
      () => admin.post_call(Server.people.invite("Ann", "ann@example.com", :member)),
      () => admin.post_call(Server.people.invite("Ann", "amy@example.com", :member)),
    )
  })
}

fn list_the_tourer(club: Club) {
  was = club.seen_tourer().value.description
  _ = club.ann.send(Server.cars.describe(club.tourer, Edit.of(was, Description {
    ..was,
    is_listed: true,
  })))
}

fn member_with_a_car(club: Club) -> TestClient {
  bo = joined("bo")
  _ = bo.send(Server.cars.add(new_tourer(club.series, 12001)))
  bo
}

fn renumbering(club: Club, number: Int) -> ExportCall<Stamp> {
  Server.cars.correct(
    club.tourer,
    :engine,
    Edit.of(stamp(club.series.ke, 12345), stamp(club.series.ke, number)),
  )
}
