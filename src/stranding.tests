import test_tabs { css }
import server/scenarios { checkpoint, last_as_reply, wait }
import ./account { joined }
import ./club { new_club }
import ./main { play }

test "a question whose only answer is withdrawn joins the end of the waiting list, and stays there"
    with scenarios, test_tabs {
  play(() => {
    club = new_club()
    (id, coil) = club.ask_and_answer()
    _ = club.ask_as(joined("bo"), "No spark")
    wait(30s)
    since = checkpoint()
    club.withdraw(coil)

    tab = club.eve.open_tab("/desk")
    expect tab.texts(css("tbody a")) == ["No spark", "Misfire"] and tab.is_visible("Desk 2")
    expect club.ann.open_tab("/questions/{id}").is_visible("Waiting for an expert")
    wait(30s)
    mails = since.outgoing_calls("MAIL ann@example.com")
    expect mails.size == 1 and last_as_reply(mails).contains("has been withdrawn")

    waiting = club.waiting()
    club.put_back(coil)
    expect club.waiting() == waiting
  })
}
