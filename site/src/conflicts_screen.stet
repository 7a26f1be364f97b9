// A lawyer's private list of conflicts.
import calls { Seen }
import icons { Icon }
import locale
import widgets/combobox { Combobox, Option }
import widgets/dialog
import widgets/toasts
import ../../src/conflicts { DirectorySize, OwnConflicts }
import ../../src/directory { ListedCompany, ListedGroup }
import ../../src/moves { ListedMove }
import ./companies { CompanyOption }
import ./layout { Shell }

view ConflictsScreen() at "/conflicts" in Shell {
  live mine = await Server.conflicts.mine()
  live groups = await Server.directory.list()

  <title>"Your conflicts"</title>
  <header>
    <hgroup>
      <h1>"Your conflicts"</h1>
      <p>"The companies that you can't act for. The firm is never shown this list."</p>
    </hgroup>
  </header>
  <ConflictEditor mine={@mine} groups={@groups}/>
}

pub view ConflictEditor(mine: OwnConflicts, groups: [ListedGroup]) {
  var typed = ""
  var problem: Text? = none
  live blocked = groups.filter(group => group.companies.any(it => mine.company_ids.has(it.id)))
  live in_hand = groups.filter(group => mine.groups_in_hand.has(group.id))

  // An action keeps the parameters that it was called with, however long it waits its turn.
  var latest_in_hand = @in_hand

  task follow_hearings {
    restart on @in_hand

    @latest_in_hand = @in_hand
  }

  fn is_in_hand(company: Option) -> Bool {
    companies.group_of(@latest_in_hand, company.value) is not none
  }

  fn set_typed(text: Str) {
    @typed = text
    @problem = none
  }

  // The question doesn't wait for earlier saves, or it could come while the lawyer is typing.
  action pick(company: Option) {
    overlap if running

    set_typed("")
    must_ask = is_in_hand(company)
    if must_ask and not await agrees_to_step_down(company) { return }
    add(company, has_agreed: must_ask)
  }

  // A company that can't be saved goes back in the field, so that no list is confirmed without it.
  action add(company: Option, has_agreed: Bool) {
    queue if running

    await next_draw()  // The save before this one may have brought a new hearing.
    if not has_agreed and is_in_hand(company) and not await agrees_to_step_down(company) { return }
    await Server.conflicts.add(company.value) catch e {
      if companies.unpicked_problem(@typed) is none { set_typed(company.label) }
      fail e
    }
  }

  fn confirm(seen: Seen<DirectorySize>) {
    await until not pick.running and not add.running
    @problem = companies.unpicked_problem(@typed)
    if @problem is not none {
      Window.focus("company")
      return
    }

    await Server.conflicts.confirm(seen)
    toasts.show("Your list is confirmed.", kind: :success)
  }

  <div class="stack">
    <CompanyPicker
      mine={mine}
      groups={groups}
      typed={@typed}
      problem={@problem}
      on.input={set_typed(value)}
      on.pick={pick(value)}
    />
    if @blocked.is_empty() {
      <p class="empty">"You haven't listed any conflicts."</p>
    }
    <div class="cards">
      for group in @blocked {
        <BlockedGroup group={group} declared={mine.company_ids}/>
      }
    </div>
    <Confirmation mine={mine} groups={groups} on.confirm={await confirm(value)}/>
  </div>
}

fn agrees_to_step_down(company: Option) -> Bool {
  await dialog.confirm(
    "You're hired for a hearing that involves {company.label} or its group.",
    detail: "Listing it takes you off that hearing. The firm is only told that you stepped down.",
    accept: "List it and step down",
    is_destructive: true,
  )
}

view CompanyPicker(
  mine: OwnConflicts,
  groups: [ListedGroup],
  typed: Str,
  problem: Text?,
  on.input: Text,
  on.pick: Option,
) {
  live options = companies.matching(groups, typed).filter(it => not mine.company_ids.has(it.value))

  // Enter doesn't guess among several, since a conflict ends quotes for good. Unless it's
  // prevented, the same press goes on to a button of the question that it opens.
  <div on.keydown.enter.prevent={if @options is [only] and not typed.is_blank() { on.pick(only) }}>
    <Combobox
      id="company"
      aria-label="Add a company"
      aria-invalid={problem is not none}
      aria-describedby={if problem is not none { "company-problem" }}
      placeholder="Add a company, by its name or its group's"
      text={typed}
      options={@options}
      no_options="The directory has no other company with that name."
      on.input={on.input(value)}
      on.pick={on.pick(value)}
    >
      view row(option) { <CompanyOption option={option} groups={groups}/> }
    </Combobox>
    if problem is some(message) {
      <small id="company-problem" class="field-error" role="alert">{message}</small>
    }
  </div>
}

view BlockedGroup(group: ListedGroup, declared: [Text]) {
  <article class="card group">
    <header><h2>{group.name}</h2><span class="badge danger">"Blocked"</span></header>
    <ul>
      for company in group.companies {
        if declared.has(company.id) {
          <DeclaredCompany company={company}/>
        } else {
          <li class="muted"><span>{company.name}</span><small>"Same group"</small></li>
        }
      }
    </ul>
  </article>
}

view DeclaredCompany(company: ListedCompany) {
  <li>
    <strong>{company.name}</strong>
    <button
      class="ghost small"
      aria-label="Remove {company.name}"
      on.click={
        if await dialog.confirm(
          "Are you free to act for {company.name} again?",
          accept: "Yes, remove it",
        ) {
          await Server.conflicts.remove(company.id)
        }
      }
    >
      "Remove"
    </button>
  </li>
}

view Confirmation(mine: OwnConflicts, groups: [ListedGroup], on.confirm: Seen<DirectorySize>) {
  live decision = calls.deciding_on(DirectorySize {
    companies: groups.sum(group => Int(group.companies.size)),
    moves: mine.move_count,
  })

  live has_news = not mine.added_since.is_empty() or not mine.moved_since.is_empty()

  if not mine.added_since.is_empty() {
    <p class="alert warning">
      "New in the directory since you last checked: {locale.list(mine.added_since)}."
    </p>
  }
  if not mine.moved_since.is_empty() { <Moves moves={mine.moved_since}/> }
  <div class="row">
    <button
      class.primary={mine.confirmed_at is none or @has_news}
      on.click={await on.confirm(@decision.seen)}
    >
      <Icon name={icons.shield_check}/>
      if mine.company_ids.is_empty() { "I have no conflicts" } else { "My list is complete" }
    </button>
    if mine.confirmed_at is some(confirmed) {
      <span class="muted">"Last confirmed on {locale.moment_date(confirmed)}"</span>
    }
  </div>
}

view Moves(moves: [ListedMove]) {
  <div class="alert warning moves">
    <div>
      "Changes of group since you last checked:"
      <ul>
        for move in moves {
          <li>
            <strong>{move.company}</strong>
            if move.former_name is some(name) { " (formerly {name})" }
            " went from {move.from} to {move.to} on {locale.moment_date(move.at)}."
          </li>
        }
      </ul>
    </div>
  </div>
}
