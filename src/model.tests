// Plays generated stories on the server, and on a plain model that's written from NOTES.md. The
// proofs say what's never saved or shown, and this also finds what's wrongly refused.
import calls { Edit, ExportCall, Seen }
import server/scenarios { TestClient, kill, start, wait }
import ../share/listing { Listing }
import ../share/phase { Phase }
import ../share/report { Report }
import ./cases { Assignment }
import ./conflicts
import ./dossier
import ./endings
import ./hearings { Terms }
import ./hiring { Offer }
import ./main { play }
import ./people { id_of }
import ./quotes
import ./rows/hearing { CaseNotes, Prose }
import ./settling
import ./world {
  board_of, company_id, listing_at, move_company, open_firm, posting, quoting, ready_lawyer,
  situation, usual_notes, usual_report,
}
import ./updates
import ./docket

table Who | oab_number: Int | fee: Int {
  ana     | 1               | 200
  bia     | 2               | 300
}

table Business | title: Str {
  bank         | "Banco Águia"
  card         | "Cartão Águia"
  airline      | "Voa Aérea"
}

// Each lasts an hour, and `minute` is when it starts, counted from the scene's start. Cuiabá's
// clocks are an hour behind those of Campinas.
table Slot | minute: Int | start: Str {
  early    | 30          | "06:30"
  middle   | 60          | "07:00"
  cuiaba   | 90          | "06:30"
}

type Case = first | second | third

type Step =
  | declare(Who, Business)
  | undeclare(Who, Business)
  | sell(Business)
  | change(Case, Slot, Business)
  | quote(Who, Case)
  | withdraw(Who, Case)
  | accept(Who, Case)
  | step_down(Who, Case)
  | report(Who, Case)
  | report_absence(Who, Case)
  | release(Case)
  | cancel(Case)
  | pay(Case)
  | wait_half_an_hour
  | crash

type Story = List<Step> where it.size <= 24

// ## The model

type Status = open | hired(Who) | reported(Who) | paid(Who) | absent(Who) | canceled

data Matter { slot: Slot, party: Business, status: Status = :open, quoted: List<Who> = [] }

data Model {
  matters: List<Matter>,
  declared: List<(Who, Business)> = [],
  in_aguia: List<Business> = [:bank, :card],  // The rest are in Grupo Voa.
  ended_by_moves: List<Who> = [],             // one for each quote
  minute: Int = 0,
}

fn Matter.lawyer(self) -> Who? {
  match @status {
    :hired(who) | :reported(who) | :paid(who) | :absent(who) => who
    :open | :canceled => none
  }
}

fn Model.is_barred(self, who: Who, matter: Matter) -> Bool {
  @declared.any(((owner, it)) => owner == who and @in_aguia.has(it) == @in_aguia.has(matter.party))
}

fn Model.is_coming(self, matter: Matter) -> Bool { @minute < matter.slot.minute }

fn Model.is_offered(self, who: Who, matter: Matter) -> Bool {
  matter.status is :open and @is_coming(matter) and not @is_barred(who, matter)
}

fn Model.may_take(self, who: Who, matter: Matter) -> Bool {
  @is_offered(who, matter)
    and not @matters.any(
      it => it.lawyer() == who and (it.slot.minute - matter.slot.minute).abs() < 60
    )
}

fn Model.allows(self, step: Step) -> Bool {
  match step {
    :change(case, slot, party) => {
      matter = @matters[Int(case)]
      (matter.slot, matter.party) == (slot, party)
        or (matter.status is :open and @minute < slot.minute)
    }
    :quote(who, case) => @may_take(who, @matters[Int(case)])
    :withdraw(who, case) => @matters[Int(case)].lawyer() != who
    :accept(who, case) =>
      @matters[Int(case)].quoted.has(who) and @may_take(who, @matters[Int(case)])
    :step_down(who, case) =>
      @matters[Int(case)].status == :hired(who) and @is_coming(@matters[Int(case)])
    :report(who, case) | :report_absence(who, case) =>
      @matters[Int(case)].status == :hired(who) and not @is_coming(@matters[Int(case)])
    :release(case) => @matters[Int(case)].status is :hired(_)
    :cancel(case) => @matters[Int(case)].status is :open | :hired(_)
    :pay(case) => @matters[Int(case)].status is :reported(_)
    :declare(_, _) | :undeclare(_, _) | :sell(_) | :wait_half_an_hour | :crash => true
  }
}

fn Model.apply(edit self, step: Step) {
  match step {
    :declare(who, it) => @declared.push((who, it))
    :undeclare(who, it) => @declared.retain(entry => entry != (who, it))
    :sell(it) => if @in_aguia.has(it) {
      @in_aguia.retain(other => other != it)
    } else {
      @in_aguia.push(it)
    }
    :change(case, slot, party) => if (@matters[Int(case)].slot, @matters[Int(case)].party)
        != (slot, party) {
      @matters[Int(case)] = Matter { slot, party }
    }
    :quote(who, case) => @matters[Int(case)].quoted.push(who)
    :withdraw(who, case) => @matters[Int(case)].quoted.retain(other => other != who)
    :accept(who, case) => @move_on(case, :hired(who))
    :step_down(_, case) | :release(case) => @move_on(case, :open)
    :report(who, case) => @move_on(case, :reported(who))
    :report_absence(who, case) => @move_on(case, :absent(who))
    :cancel(case) => @move_on(case, :canceled)
    :pay(case) => if @matters[Int(case)].status is :reported(who) { @move_on(case, :paid(who)) }
    :wait_half_an_hour => @minute += 30
    :crash => {}
  }

  for case in Case.all {
    matter = copy @matters[Int(case)]
    for who in Who.all.filter(it => matter.quoted.has(it) and @is_barred(it, matter)) {
      @matters[Int(case)].quoted.retain(other => other != who)
      if step is :sell(_) { @ended_by_moves.push(who) }
    }

    if matter.status is :hired(who) and @is_coming(matter) and @is_barred(who, matter) {
      @move_on(case, :open)
    }
  }
}

fn Model.move_on(edit self, case: Case, status: Status) {
  @matters[Int(case)].status = status
  @matters[Int(case)].quoted.clear()
}

fn Model.phase(self, matter: Matter) -> Phase {
  match matter.status {
    :open => if @is_coming(matter) { :wanted } else { :missed }
    :hired(_) => if @is_coming(matter) { :covered } else { :report_due }
    :reported(_) => :to_pay
    :paid(_) => :paid
    :absent(_) => :not_attended
    :canceled => :canceled
  }
}

// ## The server

data Office { firm: TestClient, lawyers: List<TestClient>, ids: List<Text> }

fn listing_in(slot: Slot) -> Listing {
  listing = listing_at(1, slot.start)
  if slot is :cuiaba { Listing { ..listing, town: "Cuiabá", uf: :mt } } else { listing }
}

fn notes_on(case: Case) -> CaseNotes {
  CaseNotes {
    ..usual_notes,
    instructions: Prose.of("For the {case.name} case.") else panic("it's short"),
  }
}

// Sends the step as someone would whose screen is up to date, whether or not it has that button.
fn Office.send(self, model: Model, step: Step) {
  match step {
    :declare(who, it) => @lawyers[Int(who)].send(Server.conflicts.add(company_id(@firm, it.title)))
    :undeclare(who, it) =>
      @lawyers[Int(who)].send(Server.conflicts.remove(company_id(@firm, it.title)))
    :sell(it) => move_company(
      @firm,
      it.title,
      if model.in_aguia.has(it) { "Grupo Voa" } else { "Grupo Águia" },
    )
    :change(case, slot, party) => {
      id = @ids[Int(case)]
      terms = Terms { listing: listing_in(slot), parties: [company_id(@firm, party.title)] }
      _ = @firm.send(
        Server.hearings.change_terms(id, Edit.of(@firm.send(Server.dossier.get(id)).terms, terms))
      )
    }
    :quote(who, case) => @lawyers[Int(who)].send(quoting(@firm, @ids[Int(case)], who.fee))
    :withdraw(who, case) => @lawyers[Int(who)].send(Server.quotes.withdraw(@ids[Int(case)]))
    :accept(who, case) => @firm.send(Server.hiring.accept(Seen.of(Offer {
      hearing_id: @ids[Int(case)],
      terms: @firm.send(Server.dossier.get(@ids[Int(case)])).terms,
      lawyer_id: id_of(@firm, who.name),
      registration: "OAB/SP {who.oab_number}",
      fee: who.fee,
    })))
    :step_down(who, case) => @lawyers[Int(who)].send(Server.endings.step_down(Seen.of(Assignment {
      id: @ids[Int(case)],
      listing: listing_in(model.matters[Int(case)].slot),
      fee: who.fee,
      phase: model.phase(model.matters[Int(case)]),
    })))
    :report(who, case) =>
      @lawyers[Int(who)].send(Server.settling.report(@ids[Int(case)], usual_report))
    :report_absence(who, case) => @lawyers[Int(who)].send(
      Server.settling.report(@ids[Int(case)], Report { ..usual_report, outcome: :not_attended })
    )
    :release(case) => @firm.send(Server.endings.release(situation(@firm, @ids[Int(case)])))
    :cancel(case) => @firm.send(Server.endings.cancel(situation(@firm, @ids[Int(case)])))
    :pay(case) => @firm.send(Server.settling.record_payment(situation(@firm, @ids[Int(case)])))
    :wait_half_an_hour => wait(30m)
    :crash => {
      kill()
      start([])
    }
  }
}

fn Office.expect_to_show(self, model: Model) {
  owed = model.matters.sum(it => if it.status is :reported(who) { who.fee } else { 0 })
  expect @firm.send(Server.docket.figures()).owed == owed
  for who in Who.all {
    news = @lawyers[Int(who)].send(Server.updates.list())
    expect news.count(it => it.text.contains("directory"))
      == model.ended_by_moves.count(it => it == who)
  }

  boards = @lawyers.map(lawyer => board_of(lawyer))
  for case in Case.all {
    (id, matter) = (@ids[Int(case)], model.matters[Int(case)])
    file = @firm.send(Server.dossier.get(id))
    expect file.phase == model.phase(matter) and file.terms.listing == listing_in(matter.slot)
    expect file.hired.map(it => (it.lawyer.name, it.fee))
      == matter.lawyer().map(who => (Text(who.name), who.fee))
    standing = Who.all.filter(who => matter.quoted.has(who))
    expect file.quotes.map(it => Int(it.fee)) == standing.map(who => who.fee)

    for who in Who.all {
      expect boards[Int(who)].has(id) == model.is_offered(who, matter)
      reading = Server.cases.get(id)
      if matter.lawyer() != who {
        expect @lawyers[Int(who)].send(reading) fails e and e.kind is :not_found
      } else if matter.status is :hired(_) and not model.is_barred(who, matter) {
        expect @lawyers[Int(who)].send(reading).file?.notes == notes_on(case)
      } else {
        expect @lawyers[Int(who)].send(reading).file is none
      }
    }
  }
}

// Every story begins with all the quotes in and Ana hired, so that few steps are wasted.
fn play_story(story: [Step]) {
  var model = Model {
    matters: [
      Matter { slot: :early, party: :bank },
      Matter { slot: :middle, party: :airline },
      Matter { slot: :cuiaba, party: :card },
    ],
  }

  firm = open_firm()
  office = Office {
    lawyers: Who.all.map(who => ready_lawyer(who.name, who.oab_number)),
    ids: Case.all.map(case => {
      matter = model.matters[Int(case)]
      firm.send(posting(firm, listing_in(matter.slot), [matter.party.title], notes_on(case)))
    }),
    firm,
  }

  opening = Who.all.flat_map(who => Case.all.map(case => Step.quote(who, case)))
    + [Step.accept(:ana, :first)]
  for step in opening + story {
    if model.allows(step) {
      office.send(model, step)
      model.apply(step)
    } else {
      expect office.send(model, step) fails e and e.kind is :invalid | :not_found
    }

    office.expect_to_show(model)
  }
}

test "the server agrees with a plain model of the rules" (story: Story) with scenarios {
  set_time_limit(5m)
  play(() => play_story(story))
}

// Few generated stories get this far.
test "they agree on a story that ends with a fee paid despite a late conflict" with scenarios {
  play(() => play_story([
    :accept(:ana, :second),
    :accept(:ana, :third),
    :accept(:bia, :second),
    :wait_half_an_hour,
    :declare(:ana, :airline),
    :sell(:airline),
    :crash,
    :undeclare(:ana, :airline),
    :quote(:ana, :third),
    :declare(:ana, :card),
    :report(:ana, :first),
    :cancel(:first),
    :pay(:first),
    :pay(:first),
  ]))
}

test "they agree on a story in which one lawyer doesn't attend" with scenarios {
  play(() => play_story([
    :accept(:bia, :second),
    :report_absence(:ana, :first),
    :wait_half_an_hour,
    :report_absence(:ana, :first),
    :report(:ana, :first),
    :release(:first),
    :cancel(:first),
    :pay(:first),
    :wait_half_an_hour,
    :report(:bia, :second),
    :report_absence(:bia, :second),
    :crash,
  ]))
}
