// The line under the sheet's grid. It shows the grid's latest news, and adds what that leaves out.
//
// - When a cell refuses what's typed, it gives the hour and what the cell needs.
// - When she leaves such a cell, it says that the edit wasn't kept, and then the same. This alone
//   outlasts the grid's news, until there's other news or a number is entered.
// - Anything else, such as what became of a paste, is in the grid's own words.
import fields
import extra/data_table/grid
import ./hour_row { HourRow }

// `news` and `editing` are the grid's.
pub helper sheet_message(news: Str, editing: grid.Editing<HourRow>?) {
  pub var text = ""

  // The grid has forgotten an edit by the time that it says it's dropped.
  var last_edit: grid.Editing<HourRow>? = none

  // Opening a cell clears the grid's news, so a double click would drop an edit without a word if
  // the line didn't outlast that.
  var tells_of_a_drop = false

  task follow_the_grid {
    restart on news, editing

    if editing is not none { @last_edit = editing }
    if news.is_empty() and @tells_of_a_drop { return }
    @text = in_full(news, @last_edit)
    @tells_of_a_drop = is_about_a_drop(news)
  }

  // The grid has no news of a number that's kept by leaving its cell, so the sheet has to say.
  pub fn hear_of_an_entry() {
    if @tells_of_a_drop { (@text, @tells_of_a_drop) = ("", false) }
  }
}

// The grid has no event for a dropped edit, and its `editing` ends in the same way when Escape
// gives one up. Only these words tell the two apart, so forecast_sheet.tests fails if they ever
// change.
fn is_about_a_drop(news: Str) -> Bool { news.ends_with("wasn't kept.") }

// The grid only names the hour when it refuses a paste, and doesn't say why it dropped an edit.
fn in_full(news: Str, last_edit: grid.Editing<HourRow>?) -> Text {
  editing = last_edit else return news
  if editing.problem == news { return "In {editing.record.time}, {news}" }
  if is_about_a_drop(news) and problem_with(editing) is some(problem) {
    return "{news} In {editing.record.time}, {problem}"
  }

  news
}

// What the row would have said to the edit's text.
fn problem_with(editing: grid.Editing<HourRow>) -> fields.FieldError? {
  var cells = Map.of(fields.values(editing.record), cell => (cell.name, cell.text))
  cells[editing.column.field] = editing.text
  fields.inspect<HourRow>(cells).filter_map(field => field.problem).first()
}
