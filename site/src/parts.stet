// How hearings and cases are drawn, on the firm's screens and the lawyers' alike.
import icons { Icon }
import locale
import ../../share/lack { Lack }
import ../../share/listing { Listing }
import ../../share/phase { Phase }
import ../../src/directory { Party }
import ../../src/rows/hearing { CaseNotes, Work }

pub fn reais(amount: Int) -> Text { "R$ {amount.with_commas()}" }

pub fn agreed_fee(amount: Int, phase: Phase) -> Text {
  if phase is :not_attended { "No fee" } else { reais(amount) }
}

pub fn subject_line(listing: Listing) -> Text { "{listing.kind.title} · {listing.subject.title}" }

pub view ListingHeading(listing: Listing, phase: Phase, lack: Lack?) {
  <hgroup>
    <div class="row">
      <h1>{listing.place()}</h1><PhaseBadge phase={phase}/><LackMark lack={lack}/>
    </div>
    <p>"{locale.date(listing.day, :full)}, {listing.hours()} local time"</p>
    <p>{subject_line(listing)}</p>
  </hgroup>
}

pub view PhaseBadge(phase: Phase) { <span class="badge {phase.tone}">{phase.title}</span> }

pub view LackMark(lack: Lack?) {
  if lack is some(missing) { <span class="status warning lack">{missing.title}</span> }
}

// The children go beside the heading.
pub view CaseCard(parties: [Party], notes: CaseNotes, children: view()) {
  <article class="card stack case">
    <header><h2><Icon name={icons.lock}/>"Case notes"</h2>children()</header>
    <dl class="facts">
      <dt>"Companies"</dt>
      <dd>
        for party in parties {
          <div>{party.name}" "<small class="muted">{party.group}</small></div>
        }
      </dd>
      <dt>"Case number"</dt>
      <dd>{notes.case_number}</dd>
      <dt>"Court"</dt>
      <dd>{notes.court}</dd>
    </dl>
    if not notes.instructions.is_blank() { <p class="prose">{notes.instructions}</p> }
  </article>
}

pub view WorkDone(work: Work) {
  <dl class="facts report">
    <dt>"Outcome"</dt>
    <dd>{work.report.outcome.title}</dd>
    <dt>"Report"</dt>
    <dd>{work.report.summary}</dd>
    <dt>"Fee"</dt>
    <dd>
      if work.report.outcome is :not_attended {
        "None is owed"
      } else if work.paid_at is some(paid) {
        "Paid on {locale.moment_date(paid)}"
      } else {
        "Not paid yet"
      }
    </dd>
  </dl>
}
