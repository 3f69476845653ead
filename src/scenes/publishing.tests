// A survey's way from the crew to the owner.
import test_tabs { css }
import server/scenarios { becomes_true, wait }
import ../forest { open_second_survey, record, start_survey, surveyed_forest }
import ../main { play }
import ../reports

with scenarios, test_tabs

test "a survey is handed in, sent back, handed in again and published" {
  play(() => {
    site = surveyed_forest()
    field = site.crew.open_tab("/surveys/{open_second_survey(site)}")
    office = site.chief.open_tab("/")
    expect not field.is_visible("Publish")
    field.click("Hand in")
    field.click("Hand it in")
    expect not field.is_visible("Record") and not field.is_visible("Edit tree 1")

    expect becomes_true(15s, () => office.is_visible("Handed in"))
    office.click("Open the survey of Ridge")
    office.click("Send back")
    office.type("What should the crew check?", "Wasn't this in July?")
    office.click("Send it back")

    expect becomes_true(15s, () => field.is_visible("Sent back: Wasn't this in July?"))
    field.click("More")
    field.click("Change the date")
    field.type("Date of the fieldwork", "2025-07-01")
    field.click("Save")
    field.click("Hand in")
    field.click("Hand it in")

    office.reload()
    office.click("What the owner will see")
    expect office.texts(css(".amount"))
      == ["30.000", "+3.500", "+0.850", "+0.125", "−2.000", "−5.000", "27.475"]
    office.click("Publish")
    expect office.is_visible("ann will see that Ridge has 27.475 m³.")
    expect office.has_text(css("dialog"), "1 tree is still flagged as shrinking.")
    office.type("Remarks for the owner", "A storm broke tree 5.")
    office.click("Publish it")
    expect office.address() == "/plots/{site.ridge}/surveys/2"
    expect becomes_true(15s, () => field.has_text(css("h1"), "no longer under way"))

    home = site.ann.open_tab(office.address())
    expect home.is_visible("Survey of Jul 1, 2025") and home.is_visible("A storm broke tree 5.")
  })
}

test "Publish is refused once if an entry comes in while the chief forester is deciding" {
  play(() => {
    site = surveyed_forest()
    id = open_second_survey(site)
    tab = site.chief.open_tab("/surveys/{id}")
    tab.click("Publish")
    record(site.crew, id, "20", :standing(900))
    wait(each(0s, 15s))
    tab.click("Publish it")
    expect tab.has_text(css("body"), "changed since")
    expect site.ann.send(Server.reports.surveys(site.ridge)).size == 1
    expect tab.is_visible("ann will see that Ridge has 927.475 m³.")
    tab.click("Publish it")
    expect site.ann.send(Server.reports.surveys(site.ridge)).size == 2
  })
}

test "a click beside the dialog doesn't lose the remarks for the owner" {
  play(() => {
    site = surveyed_forest()
    tab = site.chief.open_tab("/surveys/{open_second_survey(site)}")
    tab.click("Publish")
    tab.type("Remarks for the owner", "A storm broke tree 5.")
    tab.point_at(css("dialog"), -5.0, 5.0)
    tab.pointer_down()
    tab.pointer_up()
    expect tab.count(css("dialog")) == 1
    tab.click("Publish it")
    expect site.ann.send(Server.reports.survey(site.ridge, 2)).remarks == "A storm broke tree 5."
  })
}

test "a survey with a missing tree can't be published, but can be discarded" {
  play(() => {
    site = surveyed_forest()
    tab = site.chief.open_tab("/surveys/{start_survey(site.crew, site.ridge, "2025-06-01")}")
    expect tab.is_disabled("Publish")
    tab.click("More")
    tab.click("Discard the survey")
    tab.click("Discard it")
    expect tab.is_visible("Start a survey")
  })
}
