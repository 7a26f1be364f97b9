// The hearings that a lawyer has been hired for.
import locale
import ../../share/lack { Lack }
import ../../src/cases { Assignment, ListedCase }
import ./layout { Shell }
import ./parts { LackMark, PhaseBadge, agreed_fee, reais, subject_line }

view CasesScreen() at "/cases" in Shell {
  live all = await Server.cases.list()
  live coming = @all.filter(it => it.assignment.phase is :covered)
  live due = @all.filter(it => it.assignment.phase is :report_due)
  live owed = @all.filter(it => it.assignment.phase is :to_pay)
  live paid = @all.filter(it => it.assignment.phase is :paid)
  live closed = @all.filter(it => it.assignment.phase is :paid | :not_attended)

  <title>"My hearings"</title>
  <h1>"My hearings"</h1>
  if @all.is_empty() {
    <p class="empty">"When the firm accepts one of your quotes, the hearing will be here."</p>
  } else {
    <dl class="stats">
      <div><dt>"Fees to earn"</dt><dd>{total(@coming + @due)}</dd></div>
      <div><dt>"Owed to you"</dt><dd>{total(@owed)}</dd></div>
      <div><dt>"Paid to you"</dt><dd>{total(@paid)}</dd></div>
    </dl>
  }
  <Assignments title="Waiting for your report" assignments={@due}/>
  <Assignments title="Coming up" assignments={@coming}/>
  <Assignments title="Done" assignments={@owed + @closed.reversed()}/>
}

fn total(assignments: [ListedCase]) -> Text { reais(assignments.sum(it => it.assignment.fee)) }

view Assignments(title: Str, assignments: [ListedCase]) {
  if not assignments.is_empty() {
    <div class="day">
      <h2>{title}</h2>
      <ul class="card agenda">
        for listed in assignments key listed.assignment.id {
          <AssignmentRow assignment={listed.assignment} lack={listed.lack}/>
        }
      </ul>
    </div>
  }
}

view AssignmentRow(assignment: Assignment, lack: Lack?) {
  live listing = assignment.listing

  <li>
    <a href="/cases/{assignment.id}">
      <span class="when">
        <span class="hours">{locale.date(@listing.day)}</span><small>{@listing.hours()}</small>
      </span>
      <div><strong>{@listing.place()}</strong><small>{subject_line(@listing)}</small></div>
      <LackMark lack={lack}/>
      <PhaseBadge phase={assignment.phase}/>
      <span class="fee">{agreed_fee(assignment.fee, assignment.phase)}</span>
    </a>
  </li>
}
