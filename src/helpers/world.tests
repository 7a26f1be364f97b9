// What most scenes start from, and the steps that they take. A helper whose name ends in -ing only
// makes a call ready, as the screen shows things now, to be sent late or by someone else.
import calls { Edit, ExportCall, Seen }
import time
import server/scenarios { TestClient, checkpoint, wait }
import ../../share/listing { Listing, Minutes, Timing }
import ../../share/report { Report }
import ../access { Posting }
import ../board
import ../cases
import ../conflicts { DirectorySize }
import ../directory { BusinessName, CompanyDetails }
import ../dossier { Situation }
import ../endings
import ../hearings { NewHearing, Terms }
import ../hiring { Offer }
import ../people
import ../profiles
import ../quotes
import ../rescheduling
import ../rows/hearing { CaseNotes, Parties }
import ../rows/profile { Details, OabNumber }
import ../rows/quote { Fee }
import ../schedule
import ../settling
import ./accounts { id_of, joined, signed_in }
import ./inbox { count_mails }

// ## The directory and the lawyers

// Signs the admin in, and lists three groups.
pub fn open_firm() -> TestClient {
  firm = signed_in("admin")
  firm.send(Server.directory.add_group("Grupo Águia", "Banco Águia S.A.\nCartão Águia"))
  firm.send(Server.directory.add_group("Grupo Voa", "Voa Aérea\nVoa Milhas"))
  firm.send(Server.directory.add_group("Grupo Sol", "Lojas Sol"))
  firm
}

// The firm, Ana and Bia, who have both confirmed that they have no conflicts.
pub fn open_with_lawyers() -> (TestClient, TestClient, TestClient) {
  (open_firm(), ready_lawyer("ana", 1), ready_lawyer("bia", 2))
}

pub fn company_id(client: TestClient, name: Str) -> Text {
  companies = client.send(Server.directory.list()).flat_map(group => group.companies)
  copy (companies.first_where(it => it.name == name) else panic("no such company")).id
}

pub fn id_of_group(client: TestClient, name: Str) -> Text {
  groups = client.send(Server.directory.list())
  copy (groups.first_where(it => it.name == name) else panic("no such group")).id
}

pub fn declare(lawyer: TestClient, company: Str) {
  lawyer.send(Server.conflicts.add(company_id(lawyer, company)))
}

pub fn in_campinas(oab_number: OabNumber) -> Details {
  Details {
    town: "Campinas",
    uf: :sp,
    oab_number,
    phone: "(19) 99876-5432",
    pix_key: "pix-{oab_number}",
  }
}

pub fn set_details(lawyer: TestClient, details: Details) {
  _ = lawyer.send(Server.profiles.save(Edit.of(lawyer.send(Server.profiles.mine()), some(details))))
}

// A lawyer who has given their details, and has never confirmed a list.
pub fn new_lawyer(name: Str, oab_number: OabNumber) -> TestClient {
  lawyer = joined(name)
  set_details(lawyer, in_campinas(oab_number))
  lawyer
}

// One who has also confirmed that they have no conflicts.
pub fn ready_lawyer(name: Str, oab_number: OabNumber) -> TestClient {
  lawyer = new_lawyer(name, oab_number)
  lawyer.send(confirming(lawyer))
  lawyer
}

// Confirms a lawyer's list, as their screen shows it now.
pub fn confirming(lawyer: TestClient) -> ExportCall<()> {
  Server.conflicts.confirm(Seen.of(DirectorySize {
    companies: lawyer.send(Server.directory.list()).sum(group => Int(group.companies.size)),
    moves: lawyer.send(Server.conflicts.mine()).move_count,
  }))
}

pub fn move_company(firm: TestClient, name: BusinessName, to_group: Str) {
  _ = firm.send(moving(firm, name, to_group))
}

pub fn moving(firm: TestClient, name: BusinessName, to_group: Str) -> ExportCall<CompanyDetails> {
  groups = firm.send(Server.directory.list())
  from = groups.first_where(it => it.companies.any(company => company.name == name))
    else panic("not listed")
  to = groups.first_where(it => it.name == to_group) else panic("no such group")
  change =
    Edit.of(CompanyDetails { name, group_id: from.id }, CompanyDetails { name, group_id: to.id })
  Server.directory.update_company(company_id(firm, name), change)
}

// ## Hearings

// An hour's hearing in Campinas, on a day in March 2027. A scene starts at 06:00 there on the 1st.
pub fn listing_at(day: Int, start: Str) -> Listing {
  Listing {
    town: "Campinas",
    uf: :sp,
    day: time.Date.of(2027, 3, day) else panic("no such day"),
    start: time.TimeOfDay.parse(start) else panic("no such time"),
    subject: :banking,
  }
}

// Waits until that time in Campinas.
pub fn wait_until(day: Int, start: Str) {
  wait(schedule.span_of(listing_at(day, start)).starts - Clock.now())
}

pub const usual_notes = CaseNotes {
  case_number: "1002345-67.2026.8.26.0114",
  court: "2nd Small Claims Court",
  instructions: "Settle for up to R$ 3,000.",
}

pub const usual_report = Report { outcome: :settled, summary: "Settled for R$ 2,000." }

pub fn posting(
  firm: TestClient,
  listing: Listing,
  companies: [Str],
  notes: CaseNotes = usual_notes,
) -> ExportCall<Text> {
  parties = Parties.of(companies.map(name => company_id(firm, name))) else panic("no companies")
  Server.hearings.post(NewHearing { terms: Terms { listing, parties }, notes })
}

// Posts a hearing that involves one company, and returns its id.
pub fn post(firm: TestClient, listing: Listing, company: Str = "Banco Águia S.A.") -> Text {
  firm.send(posting(firm, listing, [company]))
}

pub fn edit_notes(firm: TestClient, id: Str) {
  notes = firm.send(Server.dossier.get(id)).notes
  edited = CaseNotes { ..notes, court: if notes.court == "1st" { "2nd" } else { "1st" } }
  _ = firm.send(Server.hearings.change_notes(id, Edit.of(notes, edited)))
}

pub fn relist(firm: TestClient, id: Str, listing: Listing) {
  terms = firm.send(Server.dossier.get(id)).terms
  _ = firm.send(Server.hearings.change_terms(id, Edit.of(terms, Terms { ..terms, listing })))
}

// The ids of the hearings on a lawyer's board.
pub fn board_of(lawyer: TestClient) -> List<Text> {
  lawyer.send(Server.board.list()).map(opening => opening.posting.id)
}

// ## Quoting and hiring

// Quotes for a hearing, as it's posted now. Its listing is asked of the firm, so this can also try
// one that the lawyer can't see.
pub fn quoting(firm: TestClient, id: Str, fee: Fee) -> ExportCall<()> {
  listing = firm.send(Server.dossier.get(id)).terms.listing
  Server.quotes.send(Seen.of(Posting { id, listing }), fee, "")
}

pub fn fees_quoted(firm: TestClient, id: Str) -> List<Int> {
  firm.send(Server.dossier.get(id)).quotes.map(quote => quote.fee)
}

// Accepts the cheapest quote, as the firm sees it now.
pub fn accepting(firm: TestClient, id: Str) -> ExportCall<()> {
  dossier = firm.send(Server.dossier.get(id))
  quote = dossier.quotes[0]
  Server.hiring.accept(Seen.of(Offer {
    hearing_id: id,
    terms: dossier.terms,
    lawyer_id: quote.lawyer_id,
    registration: quote.lawyer.registration,
    fee: quote.fee,
  }))
}

pub fn hire(firm: TestClient, lawyer: TestClient, id: Str, fee: Fee = 250) {
  lawyer.send(quoting(firm, id, fee))
  firm.send(accepting(firm, id))
}

// The name of a hearing's lawyer, or "" if it has none.
pub fn lawyer_for(firm: TestClient, id: Str) -> Text {
  firm.send(Server.dossier.get(id)).hired?.lawyer.name else ""
}

pub fn time_of(firm: TestClient, id: Str) -> Text {
  firm.send(Server.dossier.get(id)).terms.listing.day_and_hours()
}

pub fn situation(firm: TestClient, id: Str) -> Seen<Situation> {
  Seen.of(firm.send(Server.dossier.get(id)).situation)
}

// The firm, Ana, Bia and a Voa Aérea hearing. Ana is hired for it at R$ 200, and has had that mail.
pub fn with_ana_hired(
  listing: Listing = listing_at(2, "09:00"),
) -> (TestClient, TestClient, TestClient, Text) {
  (firm, ana, bia) = open_with_lawyers()
  (id, since) = (post(firm, listing, "Voa Aérea"), checkpoint())
  hire(firm, ana, id, 200)
  wait(1s)
  expect count_mails("ana", "You're hired.", since) == 1
  (firm, ana, bia, id)
}

// Reschedules a hearing, as the firm sees it now, to a day in March 2027.
pub fn rescheduling_to(
  firm: TestClient,
  id: Str,
  day: Int,
  start: Str,
  minutes: Minutes = 60,
) -> ExportCall<()> {
  at = listing_at(day, start)
  Server.rescheduling.save(situation(firm, id), Timing { day: at.day, start: at.start, minutes })
}

// ## Ending a hiring, and paying

pub fn release(firm: TestClient, id: Str) { firm.send(releasing(firm, id)) }
pub fn cancel(firm: TestClient, id: Str) { firm.send(canceling(firm, id)) }
pub fn step_down(lawyer: TestClient, id: Str) { lawyer.send(stepping_down(lawyer, id)) }
pub fn pay(firm: TestClient, id: Str) { firm.send(paying(firm, id)) }

pub fn releasing(firm: TestClient, id: Str) -> ExportCall<()> {
  Server.endings.release(situation(firm, id))
}

pub fn canceling(firm: TestClient, id: Str) -> ExportCall<()> {
  Server.endings.cancel(situation(firm, id))
}

pub fn stepping_down(lawyer: TestClient, id: Str) -> ExportCall<()> {
  Server.endings.step_down(Seen.of(lawyer.send(Server.cases.get(id)).assignment))
}

pub fn paying(firm: TestClient, id: Str) -> ExportCall<()> {
  Server.settling.record_payment(situation(firm, id))
}

// Each way that a hiring ends.
pub type Ending =
  | released
  | canceled
  | stepped_down
  | listed_conflict
  | moved_company
  | disabled
  | joined_firm

// The hearing has to involve Voa Aérea. Once it has begun, the last four leave its lawyer on it.
pub fn bring_about(ending: Ending, firm: TestClient, lawyer: TestClient, id: Str) {
  match ending {
    :released => release(firm, id)
    :canceled => cancel(firm, id)
    :stepped_down => step_down(lawyer, id)
    :listed_conflict => declare(lawyer, "Voa Milhas")
    :moved_company => {
      declare(lawyer, "Banco Águia S.A.")
      move_company(firm, "Voa Aérea", "Grupo Águia")
    }
    :disabled => firm.send(Server.people.set_disabled(id_of(firm, lawyer.name), true))
    :joined_firm => firm.send(Server.people.set_role(id_of(firm, lawyer.name), :coordinator))
  }
}
