// What the page tests share: ways to open the page, to act on it, and to read it back.
import json
import test_tabs { BrowserTab, css, open_blank_tab, role }
import ./desk { Desk }

pub const slider = "Percent worse than forecast"
pub const wind_chart = role(:img, "Wind by the hour")
pub const waves_chart = role(:img, "Waves by the hour")
pub const hours_grid = css("[role=grid]")

// Some of the sample desk's jobs.
pub const pitch_motor = "Swap the pitch motor"
pub const converter = "Reset the tripped converter"
pub const leak = "Mend the hydraulic leak"
pub const slip_ring = "Clean the slip ring"
pub const wind_vane = "Replace the wind vane"

pub fn open_saved(text: Str) -> BrowserTab {
  tab = open_blank_tab()
  tab.store(:local, "desk", text)
  tab.visit("/")
  tab
}

pub fn open_desk(desk: Desk) -> BrowserTab { open_saved(json.encode(desk)) }

pub fn open_on_touch_screen() -> BrowserTab {
  tab = open_blank_tab()
  tab.add_touch_screen()
  tab.visit("/")
  tab
}

// This closes the job if it's open already.
pub fn open_job(tab: BrowserTab, title: Str) { tab.click(css(".title", text: title)) }

pub fn leave_out(tab: BrowserTab, title: Str) {
  open_job(tab, title)
  tab.click("Leave out")
}

pub fn begin_edit(tab: BrowserTab, title: Str) {
  open_job(tab, title)
  tab.click("Edit job")
}

pub fn begin_new_job(tab: BrowserTab, title: Str) {
  tab.click("Add a job")
  tab.type("Job", title)
  tab.type("Turbine", "F01")
}

pub fn save_new_job(tab: BrowserTab, title: Str) {
  begin_new_job(tab, title)
  tab.click("Save")
}

pub fn paste_over(tab: BrowserTab, field: Str, text: Str) {
  tab.type(field, "")
  tab.paste(field, text)
}

// Puts the pointer on the wind chart, in the middle of an hour.
pub fn point_at_wind(tab: BrowserTab, hour: F64, speed: F64) {
  box = tab.bounding_box(wind_chart)
  tab.point_at(wind_chart, box.width * (hour + 0.5) / 24.0, box.height * (1.0 - speed / 24.0))
}

pub fn saved_text(tab: BrowserTab) -> Text { tab.stored(:local, "desk") else panic("it's saved") }
pub fn saved_desk(tab: BrowserTab) -> Desk { json.decode<Desk>(saved_text(tab)) }

pub fn advice_on(tab: BrowserTab) -> Text { tab.texts(css(".advice")).join(" | ") }
pub fn listed(tab: BrowserTab) -> List<Text> { tab.texts(css("#fits .title")) }

pub fn charted(tab: BrowserTab, measure: Str) -> List<Text> {
  tab.texts(css("[data-measure={measure}] .value"))
}

pub fn day_shows(tab: BrowserTab, part: Str) -> Text { tab.texts(css("#day {part}")).join(" | ") }

// The day has lanes for just these jobs, which are also the ones that are marked in the list.
pub fn is_day_of(tab: BrowserTab, titles: [Str]) -> Bool {
  expected = titles.map(title => Text(title)).sorted()
  marked = List
    .filled_by(tab.count(css("#fits .job")), i => "#fits .job:nth-child({i + 1})")
    .filter(row => tab.count(css("{row} .in-day")) == 1)
    .flat_map(row => tab.texts(css("{row} .title")))
  tab.texts(css(".day-job")).sorted() == expected and marked.sorted() == expected
}

// These three are of the job that's open.
pub fn verdict(tab: BrowserTab) -> Text { tab.texts(css(".verdict")).join(" | ") }
pub fn stage_times(tab: BrowserTab) -> List<Text> { tab.texts(css(".stages .stage-times")) }
pub fn briefing_on(tab: BrowserTab) -> List<Text> { lines_copied_by(tab, "Copy briefing") }

pub fn day_briefing_on(tab: BrowserTab) -> List<Text> {
  lines_copied_by(tab, "Copy the day's briefing")
}

fn lines_copied_by(tab: BrowserTab, button: Str) -> List<Text> {
  tab.click(button)
  (tab.copied() else "").lines().map(line => Text(line))
}

// Measures what's drawn in a lane, and gives each block's start and end in quarter hours.
pub fn drawn(tab: BrowserTab, row: Str, blocks: Str) -> List<(Int, Int)> {
  lane = tab.bounding_box(css("{row} .lane"))
  tab.bounding_boxes(css("{row} {blocks}")).map(box => {
    (start, end) = ((box.x - lane.x) / lane.width, (box.x + box.width - lane.x) / lane.width)
    ((start * 96.0).round().to_int_clamped(0, 96), (end * 96.0).round().to_int_clamped(0, 96))
  })
}
