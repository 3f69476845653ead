// Opening and reading screens, for all the scenes.
import test_tabs { BrowserTab, css, open_blank_tab }
import server/scenarios { TestClient }

// Opens a screen in a browser that's set to `language`. Two people need two browsers.
pub fn tab_in(language: Str, person: TestClient, path: Str, browser: Str = "abroad") -> BrowserTab {
  person.open_tab("/", browser: browser).close()  // This signs them in there.
  tab = open_blank_tab(browser)
  tab.set_language(language)
  tab.visit(path)
  tab
}

// Each row of the screen's table, with bars between its cells.
pub fn table_rows(tab: BrowserTab) -> List<Text> {
  width = tab.count(css("thead th"))
  var rows = List<Text>()
  for cells in tab.texts(css("tbody td")).chunks(width) { rows.push(cells.join("|")) }
  rows
}
