// One hearing, as the firm sees it.
import calls
import icons { Icon }
import widgets/dialog
import widgets/relative_time { RelativeTime }
import ../../src/directory
import ../../src/dossier { Dossier }
import ../../src/endings
import ../../src/history { HistoryLine }
import ./firm_files { DelegationCard, MinutesCard, PapersCard }
import ./hearing_forms { NotesDialog, RescheduleDialog, TermsDialog }
import ./hired_card { HiredCard }
import ./layout { Shell }
import ./parts { CaseCard, ListingHeading }
import ./quote_list { QuoteList }

type Editor = terms | notes | timing

view HearingScreen(id: Text) at "/hearings/{id}" in Shell {
  live hearing = await Server.dossier.get(id)
  live groups = await Server.directory.list()
  var editor: Editor? = none

  <title>{@hearing.terms.listing.place()}</title>
  <header>
    <ListingHeading listing={@hearing.terms.listing} phase={@hearing.phase} lack={@hearing.lack}/>
    <div class="row">
      if @hearing.phase is :wanted | :missed {
        <button on.click={@editor = :terms}>"Change"</button>
      }
      if @hearing.situation.stage is :hired(_) {
        <button on.click={@editor = :timing}>"Reschedule"</button>
      }
      if @hearing.situation.stage is :open | :hired(_) { <CancelButton hearing={@hearing}/> }
    </div>
  </header>
  <div class="halves">
    <div class="stack">
      <Staffing hearing={@hearing}/>
      <MinutesCard hearing={@hearing}/>
      <DelegationCard hearing={@hearing}/>
      <History lines={@hearing.history}/>
    </div>
    <div class="stack">
      <CaseCard parties={@hearing.parties} notes={@hearing.notes}>
        <button class="ghost small" on.click={@editor = :notes}>"Edit notes"</button>
      </CaseCard>
      <PapersCard hearing={@hearing}/>
    </div>
  </div>
  match @editor {
    some(:terms) => <TermsDialog hearing={@hearing} groups={@groups} on.close={@editor = none}/>
    some(:notes) => <NotesDialog hearing={@hearing} on.close={@editor = none}/>
    some(:timing) => <RescheduleDialog hearing={@hearing} on.close={@editor = none}/>
    none => {}
  }
}

view Staffing(hearing: Dossier) {
  if hearing.hired is some(hired) {
    <HiredCard hearing={hearing} hired={hired}/>
  } else if hearing.phase is :wanted {
    <QuoteList hearing={hearing}/>
  } else if hearing.phase is :missed {
    <p class="alert danger">
      "This hearing's time has passed with no lawyer. Give it a new date, or cancel it."
    </p>
  }
}

view History(lines: [HistoryLine]) {
  <article class="card stack">
    <header><h2><Icon name={icons.scroll_text}/>"History"</h2></header>
    <ol class="history">
      for i, line in lines key i {
        <li><span>{line.text}</span><RelativeTime at={line.at} is_past={true}/></li>
      }
    </ol>
  </article>
}

view CancelButton(hearing: Dossier) {
  live decision = calls.deciding_on(hearing.situation)
  live detail = match hearing.hired {
    some(hired) => "{hired.lawyer.name} loses the case notes and the fee. This can't be undone."
    none => "Any quotes for it end. This can't be undone."
  }

  <button
    class="ghost"
    on.click={
      if await dialog.confirm(
        "Cancel this hearing?",
        detail: @detail,
        accept: "Yes, cancel it",
        decline: "Keep it",
        is_destructive: true,
      ) {
        await Server.endings.cancel(@decision.seen)
      }
    }
  >
    "Cancel hearing"
  </button>
}
