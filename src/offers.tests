import server/scenarios
import ../share/serials { Stamp }
import ./advice
import ./club { Club, new_club, stamp }
import ./desk
import ./main { play }

fn offered(club: Club, question_id: Str) -> List<Text> {
  club.eve.send(Server.offers.for_question(question_id)).fitting.map(it => it.answer.writing.title)
}

test "an expert is offered just the current answers on the topic that fit" with scenarios {
  play(() => {
    club = new_club()
    _ = club.write("Ends at it", club.series.ke, 1, 12345)
    _ = club.write("Starts at it", club.series.ke, 12345, none)
    _ = club.write("By chassis", club.series.kc, 4000, 5000)
    _ = club.write("Just below", club.series.ke, 1, 12344)
    _ = club.write("Just above", club.series.ke, 12346, none)
    _ = club.write("The chassis's digits", club.series.ke, 4000, 5000)
    _ = club.write("Other series", club.series.me, 0, none)
    _ = club.write("Unknown axle", club.series.ba, 0, none)
    _ = club.write("Other topic", club.series.ke, 0, none, topic: :fuel)
    club.withdraw(club.write("Withdrawn", club.series.ke, 0, none))

    id = club.ask("Misfire")
    expect offered(club, id) == ["Ends at it", "Starts at it", "By chassis"]
    expect club.eve.send(Server.offers.for_question(id)).held_back
      == [HeldBack { assembly: :axle, count: 1 }]
  })
}

test "an axle that was taken out never matches, even if the new one's number is unknown"
    with scenarios {
  play(() => {
    club = new_club()
    (shims, id) = (club.write("Shims", club.series.ba, 1, 900), club.ask("Whine"))
    club.swap(:axle, stamp(club.series.ba, 77))
    expect offered(club, id) == ["Shims"]

    for fitted in [Stamp {}, stamp(club.series.ba, none), stamp(club.series.ba, 901)] {
      club.swap(:axle, fitted)
      expect offered(club, id).is_empty()
      expect club.ann.send(Server.advice.for_car(club.tourer, none)).fitting.is_empty()
      expect club.ann.send(Server.advice.verdicts(shims))[0].fit is not :fits
      expect club.eve.send(Server.desk.queue(:waiting))[0].offer_count == 0
      expect club.send(id, shims) fails e and e.message.contains("can't be sent")
    }
  })
}

test "after a swap, the offers go by the new engine, even if its number is unknown" with scenarios {
  play(() => {
    club = new_club()
    _ = club.write("Kestrel", club.series.ke, 0, none)
    _ = club.write("Merlin", club.series.me, 0, none)
    id = club.ask("Misfire")
    club.swap_engine(stamp(club.series.me, 500))
    expect offered(club, id) == ["Merlin"]
    club.swap_engine(stamp(club.series.ke, none))
    expect offered(club, id).is_empty()
  })
}
