// What the lead has entered, and what follows from it.
import ./desk { Desk }
import ./shortlist { shortlist }

pub var desk = Desk.sample()

pub live backlog = @desk.backlog
pub live setup = @desk.setup()
pub live choices = shortlist(@backlog, @setup)
pub live left_off = @backlog.filter(job => not @choices.any(choice => choice.job.id == job.id))
