// How the backlog stands now: on the saved desk, with any line that's being drawn, and the slider.
import ../board { Board, Survey, as_drawn }
import ../dating { Dating }
import ../weather { Worsening }
import ./calendar
import ./drawing
import ./saving

// The slider's position.
pub var worsening: Worsening = 0

pub fn set_worsening(percent: Worsening) { @worsening = percent }

pub live dating = Dating { date: saving.desk.date, today: calendar.today }
pub live backlog = saving.desk.backlog.jobs

live drawn_desk = as_drawn(saving.desk, drawing.stroke)
pub live survey = Survey(@drawn_desk)
pub live board = Board(@survey, @worsening)

// `as_forecast` is what was entered, and `setup` is that with the slider applied.
pub live as_forecast = @survey.as_forecast
pub live setup = @board.setup

// By job id, for the jobs that fit the forecast as it was entered.
pub live margins = @survey.margins

pub live choices = @board.choices
pub live lost = @board.lost
pub live left_off = @board.left_off
