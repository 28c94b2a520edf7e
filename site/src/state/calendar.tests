// The forecast's date, on a page whose device is given a clock and a time zone.
import clock { FakeClock }
import test_tabs { BrowserTab, css, open_blank_tab, role, wait }
import ../desk { Desk }
import ../entry_helpers { Entry, enter, first_desk }
import ../helpers { conditions_of, date_of, desk_for, job_with }
import ../job { Job }
import ../page_helpers {
  advice_on, briefing_on, open_desk, open_job, pitch_motor, saved_desk, saved_text,
}

with test_tabs

fn clock_at(moment: Str) -> FakeClock {
  FakeClock { ms: (time.parse(moment) else panic("it's a moment")).ms() }
}

fn open_in(zone: Str) -> BrowserTab {
  tab = open_blank_tab()
  tab.set_time_zone(zone)
  tab.visit("/")
  tab
}

test "a first visit is for the device's own tomorrow"
    with Clock = clock_at("2027-01-11T11:30:00Z") {
  (zone, tomorrow) =
    each(("UTC", "2027-01-12"), ("Pacific/Auckland", "2027-01-13"), ("Etc/GMT+12", "2027-01-11"))
  tab = open_in(zone)
  expect saved_desk(tab).date == date_of(tomorrow)
  expect tab.is_visible("9 of 12 jobs fit tomorrow") and tab.is_visible("Tomorrow's forecast")
  expect tab.is_disabled("Undo") and tab.is_disabled("Start over")
}

test "a first visit's date stays put overnight, and through a reload"
    with Clock = clock_at("2027-01-11T22:59:50Z") {
  tab = open_in("Europe/Berlin")
  expect tab.is_visible("9 of 12 jobs fit tomorrow")
  wait(11s)
  expect tab.is_visible("9 of 12 jobs fit today") and tab.is_visible("Today's forecast")
  tab.reload()
  expect tab.is_visible("9 of 12 jobs fit today")
}

test "a sample and Start over are for tomorrow, however old the page is"
    with Clock = clock_at("2027-01-11T23:59:50Z") {
  tab = open_in("UTC")
  wait(11s)
  tab.click(each("Closing window", "Start over"))
  expect saved_desk(tab).date == date_of("2027-01-13")
    and tab.is_visible("9 of 12 jobs fit tomorrow")
  tab.click("Undo")
  expect saved_desk(tab).date == date_of("2027-01-12") and tab.is_visible("9 of 12 jobs fit today")
}

const passed = "This forecast was for Tuesday 12 January, which has passed. Don't sail on it: a new forecast and date are needed."

test "a page that's left open warns from just after the forecast's day"
    with Clock = clock_at("2027-01-11T21:00:00Z") {
  set_time_limit(10m)

  // It's Monday at 16:00 in New York, whose midnight comes five hours after UTC's.
  tab = open_in("America/New_York")
  tab.click("Settled")
  open_job(tab, pitch_motor)
  expect tab.is_visible("11 of 12 jobs fit tomorrow") and tab.is_visible("Tuesday 12 January")
  expect briefing_on(tab)[0] == "B07: Swap the pitch motor (Catamaran), Tuesday 12 January"

  wait(31h + 59m)
  expect tab.is_visible("11 of 12 jobs fit today") and advice_on(tab).starts_with("Best: ")
  expect briefing_on(tab)[0].starts_with("B07: ")

  wait(61s)
  expect advice_on(tab) == passed and tab.is_visible("11 of 12 jobs fit on Tuesday 12 January")
  expect briefing_on(tab)[0] == passed and tab.count(css("#fits .title")) == 11

  enter(tab, :typed_wind, () => {})
  tab.click("Done")
  expect advice_on(tab) == passed
  tab.type("Date", "2027-01-14")
  expect advice_on(tab).starts_with("Best: ") and tab.is_visible("Thursday 14 January")
  tab.click("Undo")
  expect advice_on(tab) == passed
}

fn open_tuesdays(desk: Desk) -> BrowserTab {
  open_desk(Desk { ..desk, date: date_of("2027-01-12") })
}

test "a briefing has the warning even before the page has noticed midnight"
    with Clock = clock_at("2027-01-12T23:59:59.700Z") {
  tab = open_tuesdays(first_desk())
  open_job(tab, "Job 1")
  wait(400ms)
  expect advice_on(tab).starts_with("Best: ")
  expect briefing_on(tab)[0] == passed
}

test "drawing and pasting leave a date that has passed, and its warning" {
  tab = open_tuesdays(first_desk())
  before = saved_text(tab)
  enter(tab, each(Entry.drawn_wind, Entry.typed_wind), () => {})
  expect saved_text(tab) != before
  expect saved_desk(tab).date == date_of("2027-01-12") and advice_on(tab) == passed
}

test "the warning shows even if nothing fits, or the backlog is empty" {
  jobs: List<Job> = if each(true, false) { [] } else { [job_with(1, :inside, 4)] }
  tab = open_tuesdays(desk_for(conditions_of("XXXX"), jobs))
  expect tab.texts(role(:alert)) == [passed]
}
