import calls { Edit }
import server/scenarios
import ./club { new_club, stamp, writing }
import ./main { play }
import ./replies

test "an answer to a question can't give the asker's number away" with scenarios {
  play(() => {
    club = new_club()
    id = club.ask("Misfire")
    for (text, why) in [
      (writing("For chassis KC4321", club.series.ke, 1, none), "quotes this car's chassis number"),
      (
        Writing { ..writing("Coil", club.series.ke, 1, none), body: "On 12345, retard it." },
        "engine number",
      ),
      (writing("Coil", club.series.ke, 12345, 12345), "just this car's number"),
    ] {
      expect club.eve.send(Server.replies.write_and_send(id, text)) fails e
        and e.message.contains(why)
      expect club.eve.send(Server.replies.write_unsent(id, text)) fails e
        and e.message.contains(why)
    }

    club.eve.send(Server.replies.write_and_send(id, writing("Coil", club.series.ke, 12345, 12400)))
  })
}

test "nor can it give away the number of an engine or an axle that was taken out" with scenarios {
  play(() => {
    club = new_club()
    id = club.ask("Misfire")
    club.swap_engine(stamp(club.series.me, 500))
    club.swap(:axle, stamp(club.series.ba, 7788))
    club.swap(:axle, stamp(club.series.ba, none))
    for (text, why) in [
      (writing("Unlike KE 12345", club.series.me, 1, none), "quotes this car's engine number"),
      (writing("Unlike BA 7788", club.series.me, 1, none), "quotes this car's axle number"),
      (writing("Shims", club.series.ba, 7788, 7788), "just this car's number"),
    ] {
      expect club.eve.send(Server.replies.write_and_send(id, text)) fails e
        and e.message.contains(why)
      expect club.eve.send(Server.replies.write_unsent(id, text)) fails e
        and e.message.contains(why)
    }
  })
}

test "nor can a revision, after the member has reported that it didn't fit" with scenarios {
  play(() => {
    club = new_club()
    (id, coil) = (club.ask("Misfire"), club.write("Coil", club.series.ke, 12000, 13000))
    club.send(id, coil)
    club.report(id, coil)
    saved = club.eve.send(Server.answers.one(coil)).writing
    revised = Writing { ..saved, body: "It didn't suit KE 12345." }
    expect club.eve.send(Server.answers.revise(coil, Edit.of(saved, revised))) fails e
      and e.message.contains("engine number")
    expect club.revise_range(coil, 12345, 12345) fails e and e.message.contains("A range of just")
  })
}

test "nor can it have the number with a comma, or a short one after its prefix" with scenarios {
  play(() => {
    club = new_club()
    id = club.ask("Misfire")
    club.swap(:axle, stamp(club.series.ba, 77))
    text = writing(each("On KE 12,345", "With axle BA 77"), club.series.ke, 1, none)
    expect club.eve.send(Server.replies.write_and_send(id, text)) fails e
      and e.message.contains("number, and every member can read")
  })
}
