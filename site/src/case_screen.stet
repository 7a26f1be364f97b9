// One hearing, as the lawyer who was hired for it sees it.
import calls
import icons { Icon }
import router
import widgets/dialog
import widgets/relative_time { RelativeTime }
import ../../share/report { Outcome }
import ../../src/cases { Assignment, Case }
import ../../src/endings
import ../../src/settling
import ./lawyer_files { DelegationCard, MinutesCard, PapersCard }
import ./layout { Shell }
import ./parts { CaseCard, ListingHeading, WorkDone, reais }
import ./unsaved { AskBeforeLeaving }

view CaseScreen(id: Text) at "/cases/{id}" in Shell {
  live case = await Server.cases.get(id)
  live assignment = @case.assignment

  <title>{@assignment.listing.place()}</title>
  <header>
    <ListingHeading listing={@assignment.listing} phase={@assignment.phase} lack={@case.lack}/>
  </header>
  <div class="halves">
    if @case.briefing is some(briefing) {
      <div class="stack">
        <CaseCard parties={briefing.parties} notes={briefing.notes}>
          <small class="muted">
            "Updated " <RelativeTime at={briefing.updated_at} is_past={true}/>
          </small>
        </CaseCard>
        <DelegationCard hearing_id={id} file={briefing.delegation}/>
        <PapersCard hearing_id={id} files={briefing.papers}/>
      </div>
    } else if @case.work is not none {
      <p class="empty">"The case notes closed when you sent your report."</p>
    } else {
      <p class="empty">"The case notes are closed to you, since you've listed a conflict."</p>
    }
    <div class="stack"><EngagementCard case={@case}/><MinutesCard case={@case}/></div>
  </div>
}

view EngagementCard(case: Case) {
  <article class="card stack">
    <header>
      <h2><Icon name={icons.briefcase}/>"Your engagement"</h2>
      <span class="fee">{reais(case.assignment.fee)}</span>
    </header>
    if case.assignment.phase is :covered {
      <p>"You're hired. Once the hearing has begun, you can report on it here."</p>
      <div class="row"><StepDownButton assignment={case.assignment}/></div>
    } else if case.work is some(work) {
      <WorkDone work={work}/>
    } else {
      <ReportForm id={case.assignment.id}/>
    }
  </article>
}

view ReportForm(id: Str) {
  var is_absence = false

  <form id="report" data-never-store="" on.submit={await Server.settling.report(id, form)}>
    <div>
      <label>
        "Outcome"
        <select
          name="outcome"
          required
          on.change={@is_absence = value == Outcome.not_attended.name}
        >
          <option value="">"Choose…"</option>
          for outcome in Outcome.all if outcome is not :not_held {
            <option value={outcome.name}>{outcome.title}</option>
          }
        </select>
      </label>
    </div>
    <div><label>"What happened" <textarea name="summary" required></textarea></label></div>
    if @is_absence {
      <p class="alert warning">"No fee is owed for a hearing that you didn't attend."</p>
    }
    <p class="muted">
      "A report can't be changed, and sending it closes the case notes, the papers and the delegation."
      if not @is_absence { " Your fee falls due, unless you couldn't attend." }
    </p>
    <footer><button class="primary">"Send report"</button></footer>
  </form>
  <AskBeforeLeaving form_id="report"/>
}

view StepDownButton(assignment: Assignment) {
  live decision = calls.deciding_on(assignment)

  <button
    on.click={
      detail = "The firm is told, and you lose the case notes and the fee."
      if await dialog.confirm(
        "Step down from this hearing?",
        detail: detail,
        accept: "Yes, step down",
        is_destructive: true,
      ) {
        await Server.endings.step_down(@decision.seen)
        router.replace("/cases")
      }
    }
  >
    "Step down"
  </button>
}
