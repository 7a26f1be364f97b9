// One hearing, as the lawyer who was hired for it sees it.
import calls
import icons { Icon }
import router
import widgets/dialog
import widgets/relative_time { RelativeTime }
import ../../src/cases { Assignment, Case }
import ../../src/endings
import ./layout { Shell }
import ./parts { CaseCard, ListingHeading, reais }

view CaseScreen(id: Text) at "/cases/{id}" in Shell {
  live case = await Server.cases.get(id)
  live assignment = @case.assignment

  <title>{@assignment.listing.place()}</title>
  <header><ListingHeading listing={@assignment.listing} phase={@assignment.phase}/></header>
  <div class="halves">
    if @case.file is some(file) {
      <CaseCard parties={file.parties} notes={file.notes}>
        <small class="muted">"Updated " <RelativeTime at={file.updated_at} is_past={true}/></small>
      </CaseCard>
    } else {
      <p class="empty">"The case notes are closed to you, since you've listed a conflict."</p>
    }
    <EngagementCard case={@case}/>
  </div>
}

view EngagementCard(case: Case) {
  <article class="card stack">
    <header>
      <h2><Icon name={icons.briefcase}/>"Your engagement"</h2>
      <span class="fee">{reais(case.assignment.fee)}</span>
    </header>
    if case.assignment.phase is :covered {
      <p>"You're hired. Once the hearing has begun, you can report on it here."</p>
      <div class="row"><StepDownButton assignment={case.assignment}/></div>
    }
  </article>
}

view StepDownButton(assignment: Assignment) {
  live decision = calls.deciding_on(assignment)

  <button
    on.click={
      detail = "The firm is told, and you lose the case notes and the fee."
      if await dialog.confirm(
        "Step down from this hearing?",
        detail: detail,
        accept: "Yes, step down",
        is_destructive: true,
      ) {
        await Server.endings.step_down(@decision.seen)
        router.replace("/cases")
      }
    }
  >
    "Step down"
  </button>
}
