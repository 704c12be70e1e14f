import server/scenarios
import ./club { new_club, writing }
import ./main { play }
import ./replies

test "an answer to a question can't give the asker's number away" with scenarios {
  play(() => {
    club = new_club()
    id = club.ask("Misfire")
    for (text, why) in [
      (writing("For chassis KC4321", club.series.ke, 1, none), "quotes this car's chassis number"),
      (
        Writing { ..writing("Coil", club.series.ke, 1, none), body: "On 12345, retard it." },
        "engine number",
      ),
      (writing("Coil", club.series.ke, 12345, 12345), "just this car's number"),
    ] {
      expect club.eve.send(Server.replies.write_and_send(id, text)) fails e
        and e.message.contains(why)
      expect club.eve.send(Server.replies.write_unsent(id, text)) fails e
        and e.message.contains(why)
    }

    club.eve.send(Server.replies.write_and_send(id, writing("Coil", club.series.ke, 12345, 12400)))
  })
}
