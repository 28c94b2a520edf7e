// The forecast's date, on a page whose device is given a clock and a time zone.
import clock { FakeClock }
import json
import test_tabs { BrowserTab, open_blank_tab, wait }

with test_tabs

fn clock_at(moment: Str) -> FakeClock {
  FakeClock { ms: (time.parse(moment) else panic("it's a moment")).ms() }
}

fn open_in(zone: Str) -> BrowserTab {
  tab = open_blank_tab()
  tab.set_time_zone(zone)
  tab.visit("/")
  tab
}

fn saved_date(tab: BrowserTab) -> Text {
  json.parse(tab.stored(:local, "desk") else "").at("date").text()
}

test "a first visit is for the device's own tomorrow"
    with Clock = clock_at("2027-01-11T11:30:00Z") {
  (zone, tomorrow) =
    each(("UTC", "2027-01-12"), ("Pacific/Auckland", "2027-01-13"), ("Etc/GMT+12", "2027-01-11"))
  tab = open_in(zone)
  expect saved_date(tab) == tomorrow
  expect tab.is_visible("9 of 12 jobs fit tomorrow") and tab.is_visible("Tomorrow's forecast")
  expect tab.is_disabled("Undo") and tab.is_disabled("Start over")
}

test "a first visit's date stays put overnight, and through a reload"
    with Clock = clock_at("2027-01-11T22:59:50Z") {
  tab = open_in("Europe/Berlin")
  expect tab.is_visible("9 of 12 jobs fit tomorrow")
  wait(11s)
  expect tab.is_visible("9 of 12 jobs fit today") and tab.is_visible("Today's forecast")
  tab.reload()
  expect tab.is_visible("9 of 12 jobs fit today")
}

test "a sample and Start over are for tomorrow, however old the page is"
    with Clock = clock_at("2027-01-11T23:59:50Z") {
  tab = open_in("UTC")
  wait(11s)
  tab.click(each("Closing window", "Start over"))
  expect saved_date(tab) == "2027-01-13" and tab.is_visible("9 of 12 jobs fit tomorrow")
  tab.click("Undo")
  expect saved_date(tab) == "2027-01-12" and tab.is_visible("9 of 12 jobs fit today")
}
