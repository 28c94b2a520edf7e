// A proposal that took a while to find, by when the desk or the slider may have changed. Its fields
// are private, so that it can't be shown for anything but what it was worked out for.
import ./board { Board, Survey }
import ./proposal { Proposal, proposal_however_long }
import ./weather { Worsening }

pub type Answer { survey: Survey, worsening: Worsening, proposal: Proposal? }

pub fn Answer.new(survey: Survey, worsening: Worsening) -> Answer {
  Answer { survey, worsening, proposal: proposal_however_long(Board(survey, worsening), survey) }
}

pub fn Answer.if_for(self, survey: Survey, worsening: Worsening) -> Proposal? {
  if worsening == @worsening and survey == @survey { @proposal } else { none }
}
