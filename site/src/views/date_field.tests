import test_tabs { BrowserTab, css, open_tab }
import ../desk { Desk }
import ../helpers { date_of, test_today }
import ../page_helpers { advice_on, open_desk }

with test_tabs

fn shown(tab: BrowserTab) -> (Text, Text) {
  (tab.value("Date"), tab.texts(css(".date-name")).join(""))
}

test "a new date clears the warning, changes no plan, and is one step for Undo" {
  tab = open_desk(Desk { ..Desk.sample(test_today), date: date_of("2027-02-28") })
  (warning, rows) = (advice_on(tab), tab.texts(css(".summary")))
  expect warning.contains("Sunday 28 February, which has passed")
  tab.type("Date", "2027-03-04")
  expect shown(tab) == ("2027-03-04", "Thursday 4 March") and advice_on(tab).starts_with("Best: ")
  expect tab.is_visible("9 of 12 jobs fit on Thursday 4 March")
  expect tab.is_visible("Forecast for Thursday 4 March")
  expect tab.texts(css(".summary")) == rows
  tab.click("Undo")
  expect shown(tab) == ("2027-02-28", "Sunday 28 February") and advice_on(tab) == warning
  expect tab.is_disabled("Undo")
}

test "a date that's typed a key at a time is one step for Undo, and the next date is another" {
  tab = open_tab("/")

  // The field has the month, the day and then the year.
  tab.focus("Date")
  for key in ["0", "4", "1", "4", "2", "0", "2", "8"] { tab.press(key) }
  expect shown(tab) == ("2028-04-14", "Friday 14 April 2028")
  if each(true, false) { tab.press("enter") } else { tab.focus("Type or paste") }
  tab.type("Date", "2027-03-05")
  tab.click("Undo")
  expect shown(tab) == ("2028-04-14", "Friday 14 April 2028")
  tab.click("Undo")
  expect shown(tab) == ("2027-03-02", "Tuesday 2 March") and tab.is_disabled("Undo")
}

test "a date that's rubbed out comes back" {
  tab = open_tab("/")
  tab.type("Date", "")
  tab.focus("Type or paste")
  expect shown(tab) == ("2027-03-02", "Tuesday 2 March") and tab.is_disabled("Undo")
}

test "another tab's date is shown, and passing through the field doesn't put the old one back" {
  (tab, other) = (open_tab("/"), open_tab("/"))
  tab.focus("Date")
  other.type("Date", "2027-03-01")
  tab.focus("Type or paste")
  expect shown(tab) == ("2027-03-01", "Monday 1 March") and shown(other) == shown(tab)
  expect tab.is_visible("9 of 12 jobs fit today")
}

test "a day that the month hasn't got is refused, and she's told which date stands" {
  tab = open_tab("/")
  tab.focus("Date")
  for key in ["0", "4", "3", "1"] { tab.press(key) }
  if each(true, false) { tab.press("enter") } else { tab.focus("Type or paste") }
  expect shown(tab) == ("2027-04-03", "Saturday 3 April")
  expect tab.count(css(".toast")) == 1
  expect tab.has_text(css(".toast"), "That isn't a date, so the forecast is for Saturday 3 April.")
}
