// Follows the example in README.md, step by step. Change the two together.
import test_tabs { BrowserTab, css, open_tab }
import server/scenarios { becomes_true, checkpoint }
import ../account { sign_in_by_form }
import ../main { play_with }
import ./screens { table_rows }

with scenarios, test_tabs

const settings: [Str] = ["ADMIN_EMAIL=you@example.com", "ADMIN_PASSWORD=a-long-password"]

fn start_and_import(tab: BrowserTab, date: Str, rows: Str) {
  tab.click("Start a survey")
  tab.type("Date of the fieldwork", date)
  tab.click("Start")
  tab.click("Import")
  tab.paste("Rows", rows)
  tab.click("Record them")
}

fn publish(tab: BrowserTab) {
  tab.click("Publish")
  tab.click("Publish it")
}

test "a newcomer goes from starting the server to an owner's chart" {
  set_time_limit(2m)
  play_with(settings, () => {
    tab = open_tab("/")
    sign_in_by_form(tab, "you", "a-long-password")

    // 1. Invite an owner.
    since = checkpoint()
    tab.click("People")
    tab.click("Invite someone")
    tab.type("Their name", "Ann")
    tab.type("Their email", "ann@example.com")
    tab.click("Invite")
    expect becomes_true(20s, () => since.was_logged("/reset#"))
    printed = since.log_lines().first_where(line => line.contains("/reset#")) else never
    code = (printed.cut('#').1 else "").cut('"').0

    // 2. Add her plot.
    tab.click("Plots")
    tab.click("Add a plot")
    tab.type("Name", "Ridge")
    tab.type("Owner", "Ann (ann@example.com)")
    tab.click("Add")

    // 3. Publish the first survey.
    start_and_import(tab, "2020-06-01", "1,4,Oak\n2,30,Oak\n3,2,Ash\n4,5,Yew")
    publish(tab)
    expect tab.texts(css(".stats dd")) == ["41.000 m³", "4"]

    // 4. Record the second survey.
    tab.click("Ridge")
    start_and_import(tab, "2025-06-01", "1,4.5\n2,3.2\n3,dead\n4,harvested\n5,0.3,Birch")
    expect tab.texts(css(".warning .tag")) == ["2"]
    expect table_rows(tab)[1] == "2|Oak|Shrinking|30.000|–|−26.800|3.200||"

    // 5. Correct the mistake, and publish.
    tab.click("Check tree 2")
    tab.click("The previous volume was a mistake")
    tab.type("What it really had then (m³)", "3")
    tab.type("What went wrong?", "A slipped decimal point")
    tab.click("Save")
    publish(tab)
    expect tab.texts(css(".corrections span"))
      == ["Tree 2 was reported as 30.000 m³, but had 3.000"]

    // 6. See it as the owner.
    tab.visit("/reset#{code}")
    tab.type("Password", "anns-long-password")
    tab.click("Set password")
    tab.click("Sign in with it")
    sign_in_by_form(tab, "ann", "anns-long-password")
    expect tab.texts(css("h1")) == ["Your timber"]
    expect tab.texts(css(".name strong"))
      == ["Old total", "Corrections", "Growth", "New trees", "Death", "Harvest", "New total"]
    expect tab.texts(css(".amount")) == ["41.0", "−27.0", "+0.7", "+0.3", "−2.0", "−5.0", "8.0"]
  })
}
