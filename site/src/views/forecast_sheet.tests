import test_tabs { BrowserTab, css, open_tab, role }

with test_tabs

const hours_grid = css("[role=grid]")

fn open_sheet() -> BrowserTab {
  tab = open_tab("/")
  tab.click("Type or paste")
  tab
}

fn charted(tab: BrowserTab, measure: Str) -> List<Text> {
  tab.texts(css("[data-measure={measure}] .value"))
}

test "a number that's typed is kept by Done, without Enter" {
  tab = open_sheet()
  tab.double_click(css("td", text: "12.0"))
  tab.type(css("[role=grid] input"), "31.5")
  tab.click("Done")
  expect not tab.is_visible(role(:dialog))
  expect charted(tab, "wind")[..3] == ["12.4", "31.5", "11.5"]
}

test "two pasted columns change several hours, as one step" {
  tab = open_sheet()
  tab.click(css("td", text: "12.0"))
  tab.paste(hours_grid, "3\t0.4\n4.5\t0.6\n")
  tab.click("Done")
  expect charted(tab, "wind")[..4] == ["12.4", "3.0", "4.5", "10.8"]
  expect charted(tab, "waves")[..4] == ["2.1", "0.4", "0.6", "1.8"]
  tab.click("Undo")
  expect charted(tab, "wind")[..4] == ["12.4", "12.0", "11.5", "10.8"]
}

test "nonsense, a blank or Delete never turns an hour into a calm" {
  tab = open_sheet()
  tab.click(css("td", text: "12.0"))
  for nonsense in ["3\t0.4\n-1\t0.6", "3\t\n4\t1", "gale", "61"] { tab.paste(hours_grid, nonsense) }
  tab.press("delete")
  tab.click("Done")
  expect charted(tab, "wind")[..3] == ["12.4", "12.0", "11.5"]
  expect tab.is_disabled("Undo")
}

test "the sheet has the forecast itself, wherever the slider is" {
  tab = open_tab("/")
  tab.type("Percent worse than forecast", "50")
  tab.click("Type or paste")
  expect tab.texts(css("[role=grid] td")).filter(text => not text.is_blank())[..3]
    == ["00:00", "12.4", "2.1"]
}

test "the cursor starts at the wind, and a paste that's a column out is refused" {
  tab = open_sheet()
  tab.paste(hours_grid, "3\t0.4")
  tab.click(css("td", text: "01:00"))
  tab.paste(hours_grid, "20\t0.5")
  expect tab.has_text(css(".toast"), "nothing was changed")
  tab.click("Done")
  expect charted(tab, "wind")[..2] == ["3.0", "12.0"]
}

test "the keys reach the first wind cell as soon as the sheet is open" {
  tab = open_tab("/")
  tab.press_in("Type or paste", "enter")
  for key in ["3", "enter"] { tab.press(key) }
  expect charted(tab, "wind")[..2] == ["3.0", "12.0"]
}
