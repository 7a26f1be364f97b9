// Plays generated stories on the server, and on a plain model that's written from NOTES.md. The
// proofs say what's never saved or shown, and this also finds what's wrongly refused.
import calls { Edit, Seen }
import server/scenarios { TestClient, kill, start, wait }
import ../share/lack { Lack }
import ../share/listing { Listing, Timing }
import ../share/phase { Phase }
import ../share/report { Report }
import ./cases { Assignment }
import ./conflicts
import ./delegations { Addressee }
import ./docket
import ./documents { ListedFile }
import ./dossier
import ./endings
import ./hearings { Terms }
import ./helpers/accounts { id_of }
import ./helpers/uploads { adding_minutes, adding_papers, can_open, file_of, pdf_bytes }
import ./helpers/world {
  board_of, cancel, company_id, listing_at, move_company, open_firm, pay, posting, quoting,
  ready_lawyer, release, situation, usual_notes, usual_report,
}
import ./hiring { Offer }
import ./main { play }
import ./minutes
import ./papers
import ./quotes
import ./rescheduling
import ./rows/hearing { CaseNotes, Prose }
import ./settling
import ./updates

table Who | oab_number: Int | fee: Int {
  ana     | 1               | 200
  bia     | 2               | 300
}

table Business | title: Str {
  bank         | "Banco Águia S.A."
  card         | "Cartão Águia"
  airline      | "Voa Aérea"
}

// Each lasts an hour, and `minute` is when it starts, counted from the scene's start. Cuiabá's
// clocks are an hour behind those of Campinas.
table Slot | minute: Int | start: Str {
  early    | 30          | "06:30"
  middle   | 60          | "07:00"
  cuiaba   | 90          | "06:30"
}

// How much later than its slot a hearing is rescheduled for.
table Delay    | minutes: Int {
  on_time      | 0
  half_an_hour | 30
  two_hours    | 120
}

type Case = first | second | third

// How many files are sent at once.
table Batch | size: Int {
  one       | 1
  five      | 5
}

type Step =
  | declare(Who, Business)
  | undeclare(Who, Business)
  | sell(Business)
  | change(Case, Slot, Business)
  | reschedule(Case, Delay)
  | quote(Who, Case)
  | withdraw(Who, Case)
  | accept(Who, Case)
  | step_down(Who, Case)
  | report(Who, Case)
  | report_absence(Who, Case)
  | release(Case)
  | cancel(Case)
  | pay(Case)
  | add_papers(Case, Batch)
  | remove_paper(Case)  // Each removal is of the oldest file of its kind that's left.
  | delegate(Who, Case)
  | remove_delegation(Case)
  | add_minutes(Who, Case, Batch)
  | remove_minutes(Who, Case)
  | wait_half_an_hour
  | crash

type Story = List<Step> where it.size <= 24

// ## The model

type Status = open | hired(Who) | reported(Who) | paid(Who) | absent(Who) | canceled

data Matter {
  slot: Slot,
  party: Business,
  delay: Delay = :on_time,
  status: Status = :open,
  quoted: List<Who> = [],
}

type Sort = paper | delegation | minutes

// Its name is its place in the model's list. `lawyer` is whom it's for or from, and `is_void` is
// whether they have lost the hearing since.
data Kept {
  name: Text,
  case: Case,
  sort: Sort,
  lawyer: Who?,
  is_void: Bool = false,
  is_removed: Bool = false,
}

data Model {
  matters: List<Matter>,
  declared: List<(Who, Business)> = [],
  in_aguia: List<Business> = [:bank, :card],  // The rest are in Grupo Voa.
  ended_by_moves: List<Who> = [],             // one for each quote
  files: List<Kept> = [],
  told_of_files: List<Who> = [],  // one for each update
  told_of_times: List<Who> = [],
  minute: Int = 0,
}

fn Matter.lawyer(self) -> Who? {
  match @status {
    :hired(who) | :reported(who) | :paid(who) | :absent(who) => who
    :open | :canceled => none
  }
}

fn Matter.minute(self) -> Int { @slot.minute + @delay.minutes }

fn Matter.has_terms(self, slot: Slot, party: Business) -> Bool {
  @minute() == slot.minute and (@slot is :cuiaba) == (slot is :cuiaba) and @party == party
}

fn Model.is_barred(self, who: Who, matter: Matter) -> Bool {
  @declared.any(((owner, it)) => owner == who and @in_aguia.has(it) == @in_aguia.has(matter.party))
}

fn Model.is_coming(self, matter: Matter) -> Bool { @minute < matter.minute() }

fn Model.is_offered(self, who: Who, matter: Matter) -> Bool {
  matter.status is :open and @is_coming(matter) and not @is_barred(who, matter)
}

fn Model.may_take(self, who: Who, matter: Matter) -> Bool {
  @is_offered(who, matter)
    and not @matters.any(it => it.lawyer() == who and (it.minute() - matter.minute()).abs() < 60)
}

fn Model.held(self, case: Case, sort: Sort) -> List<Kept> {
  @files.filter(it => it.case == case and it.sort == sort and not it.is_removed)
}

fn Model.valid(self, case: Case, sort: Sort) -> List<Kept> {
  @held(case, sort).filter(it => not it.is_void)
}

fn Model.may_see(self, who: Who, file: Kept) -> Bool {
  matter = @matters[Int(file.case)]
  reads_notes = matter.status == :hired(who) and not @is_barred(who, matter)
  is_own = file.lawyer == who and not file.is_void
  not file.is_removed and match file.sort {
    :paper => reads_notes
    :delegation => reads_notes and is_own
    :minutes => is_own
  }
}

// The file that a step names. A lawyer picks one that they can see, or else any.
fn Model.target(self, step: Step) -> Kept? {
  match step {
    :remove_paper(case) => @held(case, :paper).first()
    :remove_delegation(case) => @held(case, :delegation).first()
    :remove_minutes(who, case) => @held(case, :minutes).min_by(it => not @may_see(who, it))
    else => none
  }
}

fn Model.next_names(self, count: Int) -> List<Text> {
  List.filled_by(count, i => "{@files.size + i}.pdf")
}

fn Model.lack(self, case: Case) -> Lack? {
  matter = @matters[Int(case)]
  if matter.status is :hired(_) and @is_coming(matter) and @valid(case, :delegation).is_empty() {
    return :delegation
  }

  if matter.status is :reported(_) and @valid(case, :minutes).is_empty() { return :minutes }
  none
}

fn Model.allows(self, step: Step) -> Bool {
  match step {
    :change(case, slot, party) => {
      matter = @matters[Int(case)]
      matter.has_terms(slot, party) or (matter.status is :open and @minute < slot.minute)
    }
    :reschedule(case, delay) => {
      matter = @matters[Int(case)]
      :hired(who) = matter.status else return false
      minute = matter.slot.minute + delay.minutes
      others = Case.all.filter(it => it != case).map(it => @matters[Int(it)])
      delay == matter.delay
        or (@minute < minute
          and @valid(case, :minutes).is_empty()
          and not others.any(it => it.lawyer() == who and (it.minute() - minute).abs() < 60))
    }
    :quote(who, case) => @may_take(who, @matters[Int(case)])
    :withdraw(who, case) => @matters[Int(case)].lawyer() != who
    :accept(who, case) =>
      @matters[Int(case)].quoted.has(who) and @may_take(who, @matters[Int(case)])
    :step_down(who, case) =>
      @matters[Int(case)].status == :hired(who) and @is_coming(@matters[Int(case)])
    :report(who, case) | :report_absence(who, case) =>
      @matters[Int(case)].status == :hired(who) and not @is_coming(@matters[Int(case)])
    :release(case) => @matters[Int(case)].status is :hired(_)
    :cancel(case) => @matters[Int(case)].status is :open | :hired(_)
    :pay(case) => @matters[Int(case)].status is :reported(_)
    :add_papers(case, batch) => @matters[Int(case)].status is :open | :hired(_)
      and @held(case, :paper).size + batch.size <= 20
    :remove_paper(_) => @target(step) is not none
    :delegate(who, case) => @matters[Int(case)].status == :hired(who)
    :remove_delegation(case) =>
      @target(step) is not none and @matters[Int(case)].status is :open | :hired(_) | :canceled
    :add_minutes(who, case, batch) => {
      matter = @matters[Int(case)]
      matter.lawyer() == who
        and matter.status is not :absent(_)
        and not @is_coming(matter)
        and @valid(case, :minutes).size + batch.size <= 10
    }
    :remove_minutes(who, case) => @target(step) is some(file)
      and @may_see(who, file)
      and @matters[Int(case)].status is not :paid(_)
    :declare(_, _) | :undeclare(_, _) | :sell(_) | :wait_half_an_hour | :crash => true
  }
}

fn Model.apply(edit self, step: Step) {
  match step {
    :declare(who, it) => @declared.push((who, it))
    :undeclare(who, it) => @declared.retain(entry => entry != (who, it))
    :sell(it) => if @in_aguia.has(it) {
      @in_aguia.retain(other => other != it)
    } else {
      @in_aguia.push(it)
    }
    :change(case, slot, party) => if not @matters[Int(case)].has_terms(slot, party) {
      @matters[Int(case)] = Matter { slot, party }
    }
    :reschedule(case, delay) => if @matters[Int(case)].delay != delay {
      @matters[Int(case)].delay = delay
      @told_of_times.push(@matters[Int(case)].lawyer() else panic("it was allowed"))
    }
    :quote(who, case) => @matters[Int(case)].quoted.push(who)
    :withdraw(who, case) => @matters[Int(case)].quoted.retain(other => other != who)
    :accept(who, case) => @move_on(case, :hired(who))
    :step_down(_, case) | :release(case) => @move_on(case, :open)
    :report(who, case) => @move_on(case, :reported(who))
    :report_absence(who, case) => @move_on(case, :absent(who))
    :cancel(case) => @move_on(case, :canceled)
    :pay(case) => if @matters[Int(case)].status is :reported(who) { @move_on(case, :paid(who)) }
    :add_papers(case, batch) => @add_files(case, :paper, none, batch.size)
    :delegate(who, case) => {
      for edit file in @files {
        if file.case == case and file.sort is :delegation and not file.is_void {
          file.is_removed = true
        }
      }

      @add_files(case, :delegation, who, 1)
    }
    :add_minutes(who, case, batch) => @add_files(case, :minutes, who, batch.size)
    :remove_paper(case) | :remove_delegation(case) | :remove_minutes(_, case) => {
      gone = @target(step) else panic("it was allowed")
      for edit file in @files {
        if file.name == gone.name { file.is_removed = true }
      }

      if not gone.is_void { @tell(case, gone.sort) }
    }
    :wait_half_an_hour => @minute += 30
    :crash => {}
  }

  for case in Case.all {
    matter = copy @matters[Int(case)]
    for who in Who.all.filter(it => matter.quoted.has(it) and @is_barred(it, matter)) {
      @matters[Int(case)].quoted.retain(other => other != who)
      if step is :sell(_) { @ended_by_moves.push(who) }
    }

    if matter.status is :hired(who) and @is_coming(matter) and @is_barred(who, matter) {
      @move_on(case, :open)
    }
  }
}

fn Model.move_on(edit self, case: Case, status: Status) {
  @matters[Int(case)].status = status
  @matters[Int(case)].quoted.clear()
  for edit file in @files {
    if status is :open | :canceled and file.case == case and file.lawyer is not none {
      file.is_void = true
    }
  }
}

fn Model.add_files(edit self, case: Case, sort: Sort, lawyer: Who?, count: Int) {
  for name in @next_names(count) { @files.push(Kept { name, case, sort, lawyer }) }
  @tell(case, sort)
}

fn Model.tell(edit self, case: Case, sort: Sort) {
  if sort is not :minutes and @matters[Int(case)].status is :hired(who) { @told_of_files.push(who) }
}

fn Model.phase(self, matter: Matter) -> Phase {
  match matter.status {
    :open => if @is_coming(matter) { :wanted } else { :missed }
    :hired(_) => if @is_coming(matter) { :covered } else { :report_due }
    :reported(_) => :to_pay
    :paid(_) => :paid
    :absent(_) => :not_attended
    :canceled => :canceled
  }
}

// ## The server

// `links` has each file that the firm has been shown, by name, even once it's gone.
data Office {
  firm: TestClient,
  lawyers: List<TestClient>,
  ids: List<Text>,
  links: Map<Text, ListedFile> = Map(),
}

fn listing_in(slot: Slot, delay: Delay = :on_time) -> Listing {
  var listing = listing_at(1, slot.start)
  listing.start = listing.start.plus(1m * delay.minutes)
  if slot is :cuiaba { Listing { ..listing, town: "Cuiabá", uf: :mt } } else { listing }
}

fn notes_on(case: Case) -> CaseNotes {
  CaseNotes {
    ..usual_notes,
    instructions: Prose.of("For the {case.name} case.") else panic("it's short"),
  }
}

// Sends the step as someone would whose screen is up to date, whether or not it has that button.
fn Office.send(self, model: Model, step: Step) {
  file_id = if model.target(step) is some(file) { copy @links[file.name].id } else { "none" }
  match step {
    :declare(who, it) => @lawyers[Int(who)].send(Server.conflicts.add(company_id(@firm, it.title)))
    :undeclare(who, it) =>
      @lawyers[Int(who)].send(Server.conflicts.remove(company_id(@firm, it.title)))
    :sell(it) => move_company(
      @firm,
      it.title,
      if model.in_aguia.has(it) { "Grupo Voa" } else { "Grupo Águia" },
    )
    :change(case, slot, party) => {
      id = @ids[Int(case)]
      terms = Terms { listing: listing_in(slot), parties: [company_id(@firm, party.title)] }
      _ = @firm.send(
        Server.hearings.change_terms(id, Edit.of(@firm.send(Server.dossier.get(id)).terms, terms))
      )
    }
    :reschedule(case, delay) => {
      Listing { day, start, .. } = listing_in(model.matters[Int(case)].slot, delay)
      @firm.send(Server.rescheduling.save(situation(@firm, @ids[Int(case)]), Timing {
        day,
        start,
        minutes: 60,
      }))
    }
    :quote(who, case) => @lawyers[Int(who)].send(quoting(@firm, @ids[Int(case)], who.fee))
    :withdraw(who, case) => @lawyers[Int(who)].send(Server.quotes.withdraw(@ids[Int(case)]))
    :accept(who, case) => @firm.send(Server.hiring.accept(Seen.of(Offer {
      hearing_id: @ids[Int(case)],
      terms: @firm.send(Server.dossier.get(@ids[Int(case)])).terms,
      lawyer_id: id_of(@firm, who.name),
      registration: "OAB/SP {who.oab_number}",
      fee: who.fee,
    })))
    :step_down(who, case) => @lawyers[Int(who)].send(Server.endings.step_down(Seen.of(Assignment {
      id: @ids[Int(case)],
      listing: listing_in(model.matters[Int(case)].slot, model.matters[Int(case)].delay),
      fee: who.fee,
      phase: model.phase(model.matters[Int(case)]),
    })))
    :report(who, case) =>
      @lawyers[Int(who)].send(Server.settling.report(@ids[Int(case)], usual_report))
    :report_absence(who, case) => @lawyers[Int(who)].send(
      Server.settling.report(@ids[Int(case)], Report { ..usual_report, outcome: :not_attended })
    )
    :release(case) => release(@firm, @ids[Int(case)])
    :cancel(case) => cancel(@firm, @ids[Int(case)])
    :pay(case) => pay(@firm, @ids[Int(case)])
    :add_papers(case, batch) =>
      @firm.send(adding_papers(@ids[Int(case)], model.next_names(batch.size).map(it => it[..])))
    :remove_paper(case) => @firm.send(Server.papers.remove(@ids[Int(case)], file_id))
    :delegate(who, case) => {
      shown = Addressee { hearing_id: @ids[Int(case)], lawyer_id: id_of(@firm, who.name) }
      name = copy model.next_names(1)[0]
      @firm.send(Server.delegations.send(Seen.of(shown), file_of(name, pdf_bytes(name))))
    }
    :remove_delegation(case) => @firm.send(Server.delegations.remove(@ids[Int(case)], file_id))
    :add_minutes(who, case, batch) => @lawyers[Int(who)].send(
      adding_minutes(@ids[Int(case)], model.next_names(batch.size).map(it => it[..]))
    )
    :remove_minutes(who, case) =>
      @lawyers[Int(who)].send(Server.minutes.remove(@ids[Int(case)], file_id))
    :wait_half_an_hour => wait(30m)
    :crash => {
      kill()
      start([])
    }
  }
}

fn Office.expect_to_show(self, model: Model) {
  owed = model.matters.sum(it => if it.status is :reported(who) { who.fee } else { 0 })
  expect @firm.send(Server.docket.figures()).owed == owed
  for who in Who.all {
    news = @lawyers[Int(who)].send(Server.updates.list())
    expect news.count(it => it.text.contains("directory"))
      == model.ended_by_moves.count(it => it == who)
    expect news.count(it => it.text.contains("files")) == model.told_of_files.count(it => it == who)
    expect news.count(it => it.was is not none) == model.told_of_times.count(it => it == who)
  }

  boards = @lawyers.map(lawyer => board_of(lawyer))
  for case in Case.all {
    (id, matter) = (@ids[Int(case)], model.matters[Int(case)])
    dossier = @firm.send(Server.dossier.get(id))
    expect dossier.phase == model.phase(matter)
      and dossier.terms.listing == listing_in(matter.slot, matter.delay)
    expect dossier.hired.map(it => (it.lawyer.name, it.fee))
      == matter.lawyer().map(who => (Text(who.name), who.fee))
    standing = Who.all.filter(who => matter.quoted.has(who))
    expect dossier.quotes.map(it => Int(it.fee)) == standing.map(who => who.fee)

    for who in Who.all {
      expect boards[Int(who)].has(id) == model.is_offered(who, matter)
      reading = Server.cases.get(id)
      if matter.lawyer() != who {
        expect @lawyers[Int(who)].send(reading) fails e and e.kind is :not_found
      } else if matter.status is :hired(_) and not model.is_barred(who, matter) {
        expect @lawyers[Int(who)].send(reading).briefing?.notes == notes_on(case)
      } else {
        expect @lawyers[Int(who)].send(reading).briefing is none
      }
    }
  }
}

fn Office.expect_files(edit self, model: Model) {
  expect @firm.send(Server.docket.figures()).undelegated
    == Case.all.count(case => model.lack(case) == :delegation)
  for case in Case.all {
    id = copy @ids[Int(case)]
    dossier = @firm.send(Server.dossier.get(id))
    listed = dossier.papers.map(it => (it, false))
      + dossier.delegations.map(it => (it.file, it.is_void))
      + dossier.minutes.map(it => (it.file, it.is_from_ended_hiring))
    held = Sort.all.flat_map(sort => model.held(case, sort))
    expect listed.map(it => (it.0.name, it.1)) == held.map(it => (it.name, it.is_void))
    expect dossier.lack == model.lack(case)
    for (file, _) in listed { @links[file.name] = file }

    who = model.matters[Int(case)].lawyer() else continue
    own = @lawyers[Int(who)].send(Server.cases.get(id))
    var shown: List<ListedFile> = copy own.briefing?.papers else []
    if own.briefing?.delegation is some(delegation) { shown.push(delegation) }
    shown.extend(own.minutes)
    expect shown.map(it => it.name) == held.filter(it => model.may_see(who, it)).map(it => it.name)
    expect own.lack == model.lack(case)
  }

  for file in model.files {
    (id, link) = (@ids[Int(file.case)], @links[file.name])
    expect can_open(@firm, id, link) == not file.is_removed
    for who in Who.all {
      expect can_open(@lawyers[Int(who)], id, link) == model.may_see(who, file)
    }
  }
}

// Every story begins with all the quotes in, and Ana hired with a paper and a delegation, so that
// few steps are wasted.
fn play_story(story: [Step]) {
  var model = Model {
    matters: [
      Matter { slot: :early, party: :bank },
      Matter { slot: :middle, party: :airline },
      Matter { slot: :cuiaba, party: :card },
    ],
  }

  firm = open_firm()
  var office = Office {
    lawyers: Who.all.map(who => ready_lawyer(who.name, who.oab_number)),
    ids: Case.all.map(case => {
      matter = model.matters[Int(case)]
      firm.send(posting(firm, listing_in(matter.slot), [matter.party.title], notes_on(case)))
    }),
    firm,
  }

  opening = Who.all.flat_map(who => Case.all.map(case => Step.quote(who, case)))
    + [Step.accept(:ana, :first), :add_papers(:first, :one), :delegate(:ana, :first)]
  for step in opening + story {
    if model.allows(step) {
      office.send(model, step)
      model.apply(step)
    } else {
      expect office.send(model, step) fails e and e.kind is :invalid | :not_found
    }

    office.expect_to_show(model)
    office.expect_files(model)
  }
}

test "the server agrees with a plain model of the rules" (story: Story) with scenarios {
  set_time_limit(5m)
  play(() => play_story(story))
}

// Few generated stories get this far.
test "they agree on a story that ends with a fee paid despite a late conflict" with scenarios {
  play(() => play_story([
    :accept(:ana, :second),
    :accept(:ana, :third),
    :accept(:bia, :second),
    :wait_half_an_hour,
    :declare(:ana, :airline),
    :sell(:airline),
    :crash,
    :undeclare(:ana, :airline),
    :quote(:ana, :third),
    :declare(:ana, :card),
    :report(:ana, :first),
    :cancel(:first),
    :pay(:first),
    :pay(:first),
  ]))
}

test "they agree on a story in which one lawyer doesn't attend" with scenarios {
  play(() => play_story([
    :accept(:bia, :second),
    :report_absence(:ana, :first),
    :wait_half_an_hour,
    :report_absence(:ana, :first),
    :report(:ana, :first),
    :release(:first),
    :cancel(:first),
    :pay(:first),
    :wait_half_an_hour,
    :report(:bia, :second),
    :report_absence(:bia, :second),
    :crash,
  ]))
}

test "they agree on a story in which hearings are rescheduled after they've begun" with scenarios {
  play(() => play_story([
    :accept(:ana, :third),
    :reschedule(:first, :half_an_hour),
    :reschedule(:third, :two_hours),
    :reschedule(:first, :half_an_hour),
    :wait_half_an_hour,
    :reschedule(:first, :on_time),
    :wait_half_an_hour,
    :add_minutes(:ana, :first, :one),
    :reschedule(:first, :two_hours),
    :release(:first),
    :change(:first, :cuiaba, :airline),
    :quote(:bia, :first),
    :accept(:bia, :first),
    :wait_half_an_hour,
    :declare(:bia, :airline),
    :reschedule(:first, :on_time),
    :reschedule(:first, :half_an_hour),
    :crash,
  ]))
}

// This follows one hearing, so that generated steps often meet files from an earlier hiring.
type FileStep =
  | hire(Who)
  | reschedule
  | release
  | cancel
  | declare(Who)
  | undeclare(Who)
  | report(Who)
  | report_absence(Who)
  | pay
  | add_papers(Batch)
  | remove_paper
  | delegate(Who)
  | remove_delegation
  | add_minutes(Who, Batch)
  | remove_minutes(Who)

type FileStory = List<FileStep> where 4 <= it.size <= 12

fn steps_of(step: FileStep) -> List<Step> {
  match step {
    :hire(who) => [
      :release(:first),
      :change(:first, :cuiaba, :bank),
      :quote(who, :first),
      :accept(who, :first),
      :wait_half_an_hour,
      :wait_half_an_hour,
    ]
    :reschedule => [:reschedule(:first, :two_hours)]
    :release => [:release(:first)]
    :cancel => [:cancel(:first)]
    :declare(who) => [:declare(who, :card)]
    :undeclare(who) => [:undeclare(who, :card)]
    :report(who) => [:report(who, :first)]
    :report_absence(who) => [:report_absence(who, :first)]
    :pay => [:pay(:first)]
    :add_papers(batch) => [:add_papers(:first, batch)]
    :remove_paper => [:remove_paper(:first)]
    :delegate(who) => [:delegate(who, :first)]
    :remove_delegation => [:remove_delegation(:first)]
    :add_minutes(who, batch) => [:add_minutes(who, :first, batch)]
    :remove_minutes(who) => [:remove_minutes(who, :first)]
  }
}

test "they agree on what becomes of a hearing's files once it has begun" (story: FileStory)
    with scenarios {
  set_time_limit(5m)
  begun: List<Step> = [:wait_half_an_hour, :add_minutes(:ana, :first, :one)]
  play(() => play_story(begun + story.flat_map(steps_of)))
}
