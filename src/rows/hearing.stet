// A hearing, and the notes on its case.
import server/store
import ../../share/listing { Listing }
import ../../share/phase { Phase }
import ../../share/report { Report }
import ../schedule { Span }
import ./quote { Fee }

// The ids of the companies that a case involves.
pub type Parties = List<Text> where 1 <= it.size <= 20, "Choose from 1 to 20 companies."

pub type Line = Text
  where not it.is_blank() and it.char_count() <= 200, "Enter up to 200 characters."

pub type Prose = Text where it.char_count() <= 20_000, "Keep this to 20,000 characters."

// `court` is kept with the notes, since with the time it would be enough to look the case up.
pub data CaseNotes { case_number: Line, court: Line, instructions: Prose }

pub data DatedNotes { notes: CaseNotes, updated_at: Moment }

pub data Engagement { lawyer_id: Text, fee: Fee }

pub data Work { engagement: Engagement, report: Report, paid_at: Moment? = none }

pub type Stage = open | hired(Engagement) | done(Work) | canceled

// `hiring` numbers the latest time that it was filled. A delegation or minutes are kept under that
// number, so they don't come back if the same lawyer is hired again.
pub data Hearing {
  listing: Listing,
  span: Span,
  parties: Parties,
  stage: Stage,
  posted_by: Text,
  hiring: Int = 0,
}

// Who was hired and for how much, whether or not they've done the work yet.
pub fn Hearing.engagement(self) -> Engagement? {
  // The rules and the code both rest on this, so only this claim would notice a slip in it.
  claim if @stage is :hired(agreed) {
    result == agreed
  } else if @stage is :done(done) {
    result == done.engagement
  } else {
    result is none
  }

  match @stage {
    :hired(engagement) => engagement
    :done(work) => work.engagement
    :open | :canceled => none
  }
}

// Whether the lawyer of that hiring has been released, has stepped down or was taken off, or the
// hearing was canceled. A report doesn't end a hiring.
pub fn Hearing.has_ended_hiring(self, number: Int) -> Bool {
  // The rules and the code both rest on this, so only this claim would notice a slip in it.
  claim result == (number < @hiring or (number == @hiring and @stage is :open | :canceled))

  number < @hiring or (number == @hiring and @engagement() is none)
}

pub fn Hearing.has_begun(self, now: Moment) -> Bool { now >= @span.starts }

pub fn Hearing.phase(self, now: Moment) -> Phase {
  // Both sides' totals of what's owed go by this.
  claim (result is :to_pay)
    == (@stage is :done(done) and done.paid_at is none and done.report.outcome is not :not_attended)

  match @stage {
    :open => if @has_begun(now) { :missed } else { :wanted }
    :hired(_) => if @has_begun(now) { :report_due } else { :covered }
    :done(work) if work.report.outcome is :not_attended => :not_attended
    :done(work) => if work.paid_at is none { :to_pay } else { :paid }
    :canceled => :canceled
  }
}

// `open` has the hearings that have no lawyer, by when they start.
pub data HearingIndexes { open: store.Index<Moment>, lawyer: store.Index<Text> }

pub HearingIndexes is store.Indexes<Text, Hearing> {
  fn add_keys(edit self, _id: Text, hearing: Hearing) {
    if hearing.stage is :open { @open.add(hearing.span.starts) }
    if hearing.engagement() is some(engagement) { @lawyer.add(engagement.lawyer_id) }
  }
}
