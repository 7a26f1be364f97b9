// A lawyer's private list of conflicts.
import calls { Seen }
import icons { Icon }
import locale
import widgets/combobox { Option }
import widgets/dialog
import widgets/toasts
import ../../src/conflicts { DirectorySize, OwnConflicts }
import ../../src/directory { ListedCompany, ListedGroup }
import ../../src/moves { ListedMove }
import ./conflict_field { CompanyPicker, company_field }
import ./conflict_picks { pick_queue }
import ./layout { Shell }

view ConflictsScreen() at "/conflicts" in Shell {
  live mine = await Server.conflicts.mine()
  live groups = await Server.directory.list()

  <title>"Your conflicts"</title>
  <header>
    <hgroup>
      <h1>"Your conflicts"</h1>
      <p>"The companies that you can't act for. The firm is never shown this list."</p>
    </hgroup>
  </header>
  <ConflictEditor mine={@mine} groups={@groups}/>
}

pub view ConflictEditor(mine: OwnConflicts, groups: [ListedGroup]) {
  live blocked = groups.filter(group => group.companies.any(it => mine.company_ids.has(it.id)))
  live field = company_field()
  live picks = pick_queue(
    groups.filter(group => mine.groups_in_hand.has(group.id)),
    on.unsaved: @field.put_back(value),
  )

  fn pick(company: Option) {
    @field.set("")
    @picks.add(company)
  }

  // A company that isn't on the list yet is among the picks or in the field, so both must be empty.
  fn confirm(seen: Seen<DirectorySize>) {
    await until @picks.is_empty
    if not @field.check_empty() { return }
    await Server.conflicts.confirm(seen)
    toasts.show("Your list is confirmed.", kind: :success)
  }

  <div class="stack">
    <CompanyPicker field={@field} mine={mine} groups={groups} on.pick={pick(value)}/>
    if @blocked.is_empty() {
      <p class="empty">"You haven't listed any conflicts."</p>
    }
    <div class="cards">
      for group in @blocked {
        <BlockedGroup group={group} declared={mine.company_ids}/>
      }
    </div>
    <Confirmation mine={mine} groups={groups} on.confirm={await confirm(value)}/>
  </div>
}

view BlockedGroup(group: ListedGroup, declared: [Text]) {
  <article class="card group">
    <header><h2>{group.name}</h2><span class="badge danger">"Blocked"</span></header>
    <ul>
      for company in group.companies {
        if declared.has(company.id) {
          <DeclaredCompany company={company}/>
        } else {
          <li class="muted"><span>{company.name}</span><small>"Same group"</small></li>
        }
      }
    </ul>
  </article>
}

view DeclaredCompany(company: ListedCompany) {
  <li>
    <strong>{company.name}</strong>
    <button
      class="ghost small"
      aria-label="Remove {company.name}"
      on.click={
        if await dialog.confirm(
          "Are you free to act for {company.name} again?",
          accept: "Yes, remove it",
        ) {
          await Server.conflicts.remove(company.id)
        }
      }
    >
      "Remove"
    </button>
  </li>
}

view Confirmation(mine: OwnConflicts, groups: [ListedGroup], on.confirm: Seen<DirectorySize>) {
  live decision = calls.deciding_on(DirectorySize {
    companies: groups.sum(group => Int(group.companies.size)),
    moves: mine.move_count,
  })

  live has_news = not mine.added_since.is_empty() or not mine.moved_since.is_empty()

  if not mine.added_since.is_empty() {
    <p class="alert warning">
      "New in the directory since you last checked: {locale.list(mine.added_since)}."
    </p>
  }
  if not mine.moved_since.is_empty() { <Moves moves={mine.moved_since}/> }
  <div class="row">
    <button
      class.primary={mine.confirmed_at is none or @has_news}
      on.click={await on.confirm(@decision.seen)}
    >
      <Icon name={icons.shield_check}/>
      if mine.company_ids.is_empty() { "I have no conflicts" } else { "My list is complete" }
    </button>
    if mine.confirmed_at is some(confirmed) {
      <span class="muted">"Last confirmed on {locale.moment_date(confirmed)}"</span>
    }
  </div>
}

view Moves(moves: [ListedMove]) {
  <div class="alert warning moves">
    <div>
      "Changes of group since you last checked:"
      <ul>
        for move in moves {
          <li>
            <strong>{move.company}</strong>
            if move.former_name is some(name) { " (formerly {name})" }
            " went from {move.from} to {move.to} on {locale.moment_date(move.at)}."
          </li>
        }
      </ul>
    </div>
  </div>
}
