// The example in README.md, step by step. Change the two together.
import test_tabs { BrowserTab, css, open_tab }
import server/scenarios { checkpoint }
import ./account { mailed_code, sign_in_by_form }
import ./club { fill_in_answer }
import ./main { play }

const question = "What should the points gap be?"

fn accept_invitation(tab: BrowserTab, name: Str, code: Str) {
  tab.visit("/reset#{code}")
  tab.type("Password", "tin-lizzie-1908")
  tab.click("Set password")
  tab.click("Sign in with it")
  sign_in_by_form(tab, name, "tin-lizzie-1908")
}

fn switch_to(tab: BrowserTab, name: Str) {
  tab.click("Sign out")
  sign_in_by_form(tab, name, "tin-lizzie-1908")
}

test "an empty club gets as far as a member reading an answer that fits" with scenarios, test_tabs {
  play(() => {
    (tab, since) = (open_tab("/"), checkpoint())
    sign_in_by_form(tab, "admin", "a-password")
    tab.click("People")
    for (name, role) in [("Eve", "expert"), ("Ann", "member")] {
      tab.type("Their name", name)
      tab.type("Their email", "{name.lower_ascii()}@example.com")
      tab.type("Their role", role)
      tab.click("Invite")
    }

    accept_invitation(tab, "eve", mailed_code("eve", since))
    tab.click("list the number series")
    tab.click("Add a series")
    tab.type("Assembly", "Engine")
    tab.type("Name", "Kestrel")
    tab.type("Prefix", "KE")
    tab.click("Add")

    accept_invitation(tab, "ann", mailed_code("ann", since))
    tab.click("Add a car")
    tab.type("Make and model", "Kestrel Tourer")
    tab.type("Engine series", "Kestrel (KE)")
    tab.type("Engine number", "12345")
    tab.click("Add this car")

    tab.click("Ask about this car")
    tab.type("Topic", "Ignition")
    tab.type("Your question", question)
    tab.type("Details", "It misfires when hot.")
    tab.click("Ask")

    switch_to(tab, "eve")
    tab.click("Desk 1")
    tab.click(question)
    tab.click("Write a new answer")
    fill_in_answer(tab, first: "10000")
    tab.type("Last number", "15999")
    tab.click("Send the answer")

    switch_to(tab, "ann")
    tab.click("Garage 1")
    tab.click(question)
    expect tab.texts(css(".answer .prose")) == ["Set the points to 12 thou."]
    expect tab.texts(css(".answer .holds-for")) == ["Kestrel engine KE 10000–15999"]
    expect tab.texts(css(".answer .badge")) == ["Fits this car"]
  })
}
