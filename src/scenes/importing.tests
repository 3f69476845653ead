// An import loses nothing of a file without saying so.
import test_tabs { css }
import server/scenarios
import ../fieldwork
import ../forest { new_forest, start_survey }
import ../main { play }
import ./report { table_rows }

with scenarios, test_tabs

test "ditto marks are refused at the line of the first, and a quoted species is still read" {
  dittos = "Tag,Volume,Species\n1,2.1,Oak\n2,3.2,\"\n3,1.5,\"\n4,2.0,Ash"
  files: List<(Text, Int)> = [
    (dittos, 3),
    (dittos.replace(",", "\t"), 3),
    (dittos.replace(",", ";"), 3),
    ("1,2,Oak,\"\n2,3,Ash,x\n3,1,Ash,\"\n4,1,Ash", 1),
  ]
  play(() => {
    site = new_forest()
    id = start_survey(site.crew, site.ridge, "2025-06-01")
    untouched = site.crew.send(Server.fieldwork.sheet(id))
    tab = site.crew.open_tab("/surveys/{id}")
    tab.click("Import")
    for (rows, line) in files {
      refusal = "Line {line} can't be read. Check its quotation marks."
      tab.type("Rows", rows)
      expect tab.texts(css("dialog p[role=status]")) == [refusal]
      tab.click("Record them")
      expect tab.has_text(css("dialog .form-error"), refusal)
      expect site.crew.send(Server.fieldwork.sheet(id)) == untouched
    }

    tab.type("Rows", "1,2,\"Oak, red\"\n2,3,Ash")
    tab.click("Record them")
    expect table_rows(tab) == ["1|Oak, red|New|–|–|+2.000|2.000||", "2|Ash|New|–|–|+3.000|3.000||"]
  })
}
