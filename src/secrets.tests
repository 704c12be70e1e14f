// Each test plays a scene twice, changing only a secret, and fails if any route then sends an
// outsider something different.
import calls { Seen }
import json
import server/scenarios { Reply, TestClient, anonymous }
import server/two_worlds { Worlds }
import ../share/serials { Assembly, Stamp, StampNote, Stamps }
import ./account { joined, signed_in }
import ./answers { Version }
import ./cars
import ./club { Club, add_car, correcting, new_club, new_tourer, seen_car, set_listed, stamp }
import ./feedback
import ./fitting_cars
import ./main { play }
import ./people { invited }
import ./questions { NewQuestion, Progress }
import ./replies
import ./swaps { NewSwap }
import ./threads

test "only its owner and the experts can tell the last digits of a listed car's number"
    with scenarios {
  set_time_limit(5m)
  two_worlds.run(play, worlds => {
    club = new_club()
    set_listed(club.ann, club.tourer, true)
    ke = club.series.ke
    (coil, id) = (club.write("Coil", ke, 12000, 12500), club.ask("Misfire"))
    outsiders = outsiders_of(club) + [anonymous()]
    _ = worlds.secretly_either(
      owner: club.ann,
      outsiders: outsiders,
      () => club.ann.post_call(correcting(club.ann, club.tourer, :engine, stamp(ke, 12001))),
      () => club.ann.post_call(correcting(club.ann, club.tourer, :engine, stamp(ke, 12999))),
    )

    // Whether it fits is a clue too, so they try to have the answer sent, and to report it.
    seen = club.seen_answer(coil)
    for outsider in outsiders {
      _ = outsider.post_call(Server.replies.send(id, seen))
      _ = outsider.post_call(Server.feedback.report(id, seen, "No"))
    }
  })
}

// Ann's engine is on one side of a range's end and of Bo's engine, or else on the other.
test "nor do the cars that an answer fits give them away, by their count or their order"
    with scenarios {
  set_time_limit(5m)
  two_worlds.run(play, worlds => {
    club = new_club()
    set_listed(club.ann, club.tourer, true)
    ke = club.series.ke
    ids = [club.write("Early", ke, 0, 12500), club.write("Any", ke, 12000, 12999)]
    outsiders = outsiders_of(club)
    _ = worlds.secretly_either(
      owner: club.ann,
      outsiders: outsiders,
      () => club.ann.post_call(correcting(club.ann, club.tourer, :engine, stamp(ke, 12000))),
      () => club.ann.post_call(correcting(club.ann, club.tourer, :engine, stamp(ke, 12999))),
    )

    for outsider in outsiders {
      for id in ids {
        _ = outsider.post_call(Server.fitting_cars.of_answer(id, true))
      }
    }
  })
}

test "a member can't find a listed car's numbers or notes, past or present, by trying them"
    with scenarios {
  set_time_limit(5m)
  two_worlds.run(play, worlds => {
    club = new_club()
    set_listed(club.ann, club.tourer, true)

    // The list shows the series and thousands of its present numbers, so those have to agree.
    keep_history_from(edit worlds, club, joined("bo"), history(club, 12998, 9998, "Very faint"))
  })
}

test "not even the admin can tell the thousands of a car that isn't listed" with scenarios {
  set_time_limit(5m)
  two_worlds.run(play, worlds => {
    club = new_club()
    keep_history_from(edit worlds, club, signed_in("admin"), history(club, 555, 99998, ""))
  })
}

// The outsider's guess is right in the first world. In the second, the tourer has the `other`
// history.
fn keep_history_from(edit worlds: Worlds, club: Club, outsider: TestClient, other: History) {
  guess = history(club, 12001, 7001, "Restamped")
  _ = worlds.secretly_either(
    owner: club.ann,
    outsiders: [copy outsider],
    () => record_history(club.ann, club.tourer, guess),
    () => record_history(club.ann, club.tourer, other),
  )

  try_as_own(outsider, club, guess)
}

// What a car came with, and the engine and axle that were swapped in.
data History { original: Stamps, engine: Stamp, axle: Stamp }

fn history(club: Club, present: Int, past: Int, note: StampNote) -> History {
  ids = club.series
  History {
    original: Stamps {
      chassis: Stamp { series_id: ids.kc, number: present - 1, note },
      engine: Stamp { series_id: ids.me, number: past, note },
      axle: Stamp { series_id: ids.ba, number: past + 1, note },
    },
    engine: Stamp { series_id: ids.ke, number: present, note },
    axle: Stamp { series_id: ids.ba, number: present + 1, note },
  }
}

fn record_history(owner: TestClient, car_id: Str, recorded: History) -> Reply {
  for assembly in Assembly.all {
    _ = owner.send(correcting(owner, car_id, assembly, recorded.original.on(assembly)))
  }

  expect swap(owner, car_id, :engine, recorded.engine).status() == 200
  swap(owner, car_id, :axle, recorded.axle)
}

// Enters each number wherever a member can enter one. A refusal, a warning or a count would then
// differ between the worlds, since only one of them has a car with those numbers.
fn try_as_own(outsider: TestClient, club: Club, guess: History) {
  present = Stamps { ..guess.original, engine: guess.engine, axle: guess.axle }
  for stamps in [guess.original, present] {
    id = add_car(outsider, stamps, is_listed: false)
    _ = outsider.send(Server.questions.ask(question_about(id)))
  }

  id = outsider.send(Server.cars.add(new_tourer(club.series, none)))
  expect record_history(outsider, id, guess).status() == 200
  for assembly in [Assembly.engine, :axle] {
    outsider.send(Server.swaps.undo(seen_car(outsider, id), assembly))
    _ = outsider.send(correcting(outsider, id, assembly, present.on(assembly)))
    expect swap(outsider, id, assembly, guess.original.on(assembly)).status() == 200
  }
}

fn swap(owner: TestClient, car_id: Str, assembly: Assembly, fitted: Stamp) -> Reply {
  owner.post_call(Server.swaps.record(seen_car(owner, car_id), assembly, NewSwap { fitted }))
}

fn question_about(car_id: Str) -> NewQuestion {
  NewQuestion { car_id, topic: :ignition, title: "Misfire", details: "Why?" }
}

test "only the asker and the experts can tell that a question was asked, or that it was solved"
    with scenarios {
  set_time_limit(5m)
  two_worlds.run(play, worlds => {
    club = new_club()
    set_listed(club.ann, club.tourer, true)
    coil = club.write("Coil", club.series.ke, 12000, 12500)
    (seen, outsiders) = (club.seen_answer(coil), outsiders_of(club))
    asked = worlds.secretly(owner: club.ann, outsiders: outsiders, () => {
      reply = club.ann.post_call(Server.questions.ask(question_about(club.tourer)))
      id = club.ann.send(Server.threads.mine())[0].id
      club.send(id, coil)
      club.solved(id, coil)
      reply
    })

    id = json.decode<Text>(asked.body)
    progress = Seen.of(Progress { id, post_count: 2 })
    for outsider in outsiders {
      expect outsider.post_call(Server.questions.say(id, "Hello")).status() == 404
      expect outsider.post_call(Server.questions.close(progress)).status() == 404
      expect outsider.post_call(Server.questions.reopen(progress)).status() == 404
      expect outsider.post_call(Server.feedback.solved(progress, seen)).status() == 404
      expect outsider.post_call(Server.feedback.report(id, seen, "No")).status() == 404
      expect outsider.post_call(Server.questions.ask(question_about(club.tourer))).status() == 404
    }
  })
}

test "only the asker and the experts can tell which answer a car was sent, or how it fared"
    with scenarios {
  set_time_limit(5m)
  two_worlds.run(play, worlds => {
    club = new_club()
    set_listed(club.ann, club.tourer, true)
    (coil, id) = (club.write("Coil", club.series.ke, 12340, 12349), club.ask("Misfire"))
    (seen, outsiders) = (club.seen_answer(coil), outsiders_of(club))
    _ = worlds.secretly(owner: club.ann, outsiders: outsiders, () => {
      club.send(id, coil)
      club.report(id, coil)
      club.ann.post_call(Server.questions.say(id, "It's engine 12345."))
    })

    for outsider in outsiders {
      _ = outsider.post_call(Server.feedback.report(id, seen, "No"))
    }
  })
}

test "only an admin can tell what a member's email address is" with scenarios {
  set_time_limit(5m)
  two_worlds.run(play, worlds => {
    (admin, (bo, _)) = (signed_in("admin"), invited("bo"))
    _ = worlds.secretly_either(
      owner: admin,
      outsiders: [bo, anonymous()],
      () => admin.post_call(Server.people.invite("Ann", "ann@example.com", :member)),
      () => admin.post_call(Server.people.invite("Ann", "amy@example.com", :member)),
    )

    // This club has no questions, so two_worlds can't make up a report by itself.
    seen = Seen.of(Version { id: "none", revision: 1, is_withdrawn: false })
    for outsider in [bo, anonymous()] {
      _ = outsider.post_call(Server.feedback.report("none", seen, "ann@example.com"))
    }
  })
}

// Bo, whose own engine is in the same thousand as Ann's, and the admin.
fn outsiders_of(club: Club) -> List<TestClient> {
  bo = joined("bo")
  _ = add_car(bo, club.with_engine(stamp(club.series.ke, 12001)), is_listed: false)
  [bo, signed_in("admin")]
}
