// One hearing, as the firm sees it.
import ../../src/directory
import ../../src/dossier
import ./hearing_forms { NotesDialog, TermsDialog }
import ./hired_card { HiredCard }
import ./layout { Shell }
import ./parts { CaseCard, ListingHeading }
import ./quote_list { QuoteList }

type Editor = terms | notes

view HearingScreen(id: Text) at "/hearings/{id}" in Shell {
  live hearing = await Server.dossier.get(id)
  live groups = await Server.directory.list()
  var editor: Editor? = none

  <title>{@hearing.terms.listing.place()}</title>
  <header>
    <ListingHeading listing={@hearing.terms.listing} phase={@hearing.phase}/>
    if @hearing.hired is none { <button on.click={@editor = :terms}>"Change"</button> }
  </header>
  <div class="halves">
    if @hearing.hired is some(hired) {
      <HiredCard hired={hired}/>
    } else {
      <QuoteList hearing={@hearing}/>
    }
    <CaseCard parties={@hearing.parties} notes={@hearing.notes}>
      <button class="ghost small" on.click={@editor = :notes}>"Edit notes"</button>
    </CaseCard>
  </div>
  match @editor {
    some(:terms) => <TermsDialog hearing={@hearing} groups={@groups} on.close={@editor = none}/>
    some(:notes) => <NotesDialog hearing={@hearing} on.close={@editor = none}/>
    none => {}
  }
}
