// What the server saves, and the rules that it follows. Rows are held in memory, and each change is
// synced to a log on disk before the reply is sent.
import server/members
import server/private_rows { Private }
import server/saved_state
import server/store
import ./roles { Role }
import ./rows/company { Company, CompanyIndexes, Group, GroupIndexes }
import ./rows/conflict_list { ConflictList }
import ./rows/document { Document, Folder }
import ./rows/event { Event, EventIndexes }
import ./rows/hearing { CaseFile, Hearing, HearingIndexes }
import ./rows/move { Move }
import ./rows/profile { Profile, ProfileIndexes }
import ./rows/quote { Quote, QuoteIndexes }
import ./rules
import ./screening

// A form shows the message that follows each `where`.
pub type UserName = Text
  where not it.is_blank() and it.char_count() <= 100, "Enter a name of up to 100 characters."

pub type State {
  // By user id. Show these to others, and not email addresses.
  pub names: store.Table<Text, UserName> = store.Table(),

  // The directory, which everyone who is signed in may read.
  pub groups: store.Table<Text, Group, store.InMemory, GroupIndexes> = store.Table(),
  pub companies: store.Table<Text, Company, store.InMemory, CompanyIndexes> = store.Table(),
  pub moves: store.Table<Int, Move> = store.Table(),  // numbered from 0, as they happened

  // By lawyer.
  pub profiles: store.Table<Text, Profile, store.InMemory, ProfileIndexes> = store.Table(),
  pub conflicts: store.Table<Text, Private<ConflictList>> = store.Table(),
  pub last_read: store.Table<Text, Text> = store.Table(),  // an event's id

  // By hearing.
  pub hearings: store.Table<Text, Hearing, store.InMemory, HearingIndexes> = store.Table(),
  pub case_files: store.Table<Text, Private<CaseFile>> = store.Table(),
  pub papers: store.Table<Text, Private<Folder>> = store.Table(),

  // By hearing and hiring. Each row's owner is the lawyer of that hiring.
  pub delegations: store.Table<(Text, Int), Private<Document>> = store.Table(),
  pub minutes: store.Table<(Text, Int), Private<Folder>> = store.Table(),  // never an empty one

  // By hearing and lawyer.
  pub quotes: store.Table<(Text, Text), Quote, store.InMemory, QuoteIndexes> = store.Table(),

  // By id, which is in the order that they happened.
  pub events: store.Table<Text, Event, store.InMemory, EventIndexes> = store.Table(),
}

pub State is store.Tables

pub const database = saved_state.Database<State>.new()

// Users sign in with an email address that they've shown is theirs. Their session is in a cookie.
pub const store_options: saved_state.Options = saved_state.Options {
  members: members.Options {
    token_transport: :cookie,
    names: :confirmed_emails,
    // So that an admin who leaves can be removed by another. Any admin can then demote or disable
    // the rest.
    top_role: Role.admin.rank(),
  },
}

pub State is saved_state.Stored {
  keeps_members = true
  keeps_jobs = true
  keeps_files = true
  staff_role = Role.coordinator.rank()  // The lowest rank for an export that takes `Staff`.

  // This runs after every change, and nothing is saved if a rule is broken. Each `proved require`
  // has `stet prove` show that no mutation can break that rule.
  fn rules(before: State, after: State, edit tx: saved_state.Tx) {
    State {
      names,
      groups,
      companies,
      moves,
      profiles,
      conflicts,
      last_read,
      hearings,
      case_files,
      papers,
      delegations,
      minutes,
      quotes,
      events,
    } = after

    is_firm = roles.is_firm(tx.role)

    only_own_name = names.all_changes(before.names, (id, _, _) => id == tx.user_id or is_firm)
    tx.guard_rule("only the firm sets someone else's name", only_own_name)

    firm_keeps_directory = groups.all_changes(before.groups, (_, _, _) => is_firm)
      and companies.all_changes(before.companies, (_, _, _) => is_firm)
      and moves.all_changes(before.moves, (_, _, _) => is_firm)
    kept_directory = tx.keeps_rule("only the firm changes the directory", firm_keeps_directory)
    proved require kept_directory

    companies_stay = companies.all_changes(before.companies, (_, _, company) => company is not none)
    kept_companies = tx.keeps_rule("a company never leaves the directory", companies_stay)
    proved require kept_companies

    moves_recorded = companies.all_changes(before.companies, (id, was, company) => {
      rules.is_move_recorded(before, after, id, was, company, tx.now)
    })

    kept_record = tx.keeps_rule("no company changes group unrecorded", moves_recorded)
    proved require kept_record

    // A lawyer is shown the moves from some number on, so a new one has to come after the rest.
    moves_stay = moves.all_changes(before.moves, (number, was, _) => {
      was is none and before.moves.size() <= number < moves.size()
    })

    kept_moves = tx.keeps_rule("moves are numbered in turn, and never rewritten", moves_stay)
    proved require kept_moves

    only_own_details = profiles.all_changes(before.profiles, (id, was, profile) => {
      id == tx.user_id or (was is some(held) and profile == Profile { ..held, is_freed: true })
    }) and last_read.all_changes(before.last_read, (id, _, _) => id == tx.user_id)

    kept_details = tx.keeps_rule("only a lawyer changes their details", only_own_details)
    proved require kept_details

    // Overlaps are judged by account, so a registration mustn't move to another in the meantime.
    same_registration = profiles.all_changes(before.profiles, (id, was, profile) => {
      was is none
        or (was?.details.registration() == profile?.details.registration()
          and was?.reregistered_at == profile?.reregistered_at)
        or (not screening.is_still_booked(after, id, tx.now)
          and (profile is none or profile?.reregistered_at == tx.now))
    })
      and hearings.all_changes(before.hearings, (_, was, hearing) => {
        rules.is_rescheduled_as_registered(after, was, hearing)
      })

    kept_registration =
      tx.keeps_rule("a lawyer keeps the registration that they're hired under", same_registration)
    proved require kept_registration

    freed_in_turn = profiles.all_changes(before.profiles, (id, was, profile) => {
      was?.is_freed != true
        and (profile?.is_freed != true
          or (roles.is_admin(tx.role) and not screening.is_still_booked(after, id, tx.now)))
    })

    kept_freeing = tx.keeps_rule(
      "an admin frees a registration for good, once its hearings are over",
      freed_in_turn,
    )
    proved require kept_freeing

    // Nothing says which accounts a change has enabled, so this looks at each one that's freed.
    stay_disabled =
      profiles.all_by(it => it.freed).keys().all(id => roles.is_disabled(tx.members, id))
    tx.guard_rule("an account whose registration is freed is disabled", stay_disabled)

    only_own_conflicts = conflicts.all_changes(before.conflicts, (id, _, list) => {
      id == tx.user_id and list?.owner == id
    })

    kept_conflicts = tx.keeps_rule("only a lawyer changes their conflict list", only_own_conflicts)
    proved require kept_conflicts

    firm_writes_cases = case_files.all_changes(before.case_files, (_, _, _) => is_firm)
      and papers.all_changes(before.papers, (_, _, _) => is_firm)
      and hearings.all_changes(before.hearings, (_, was, hearing) => {
        is_firm or rules.is_lawyers_own_step(tx.user_id, was, hearing, tx.now)
      })

    kept_cases = tx.keeps_rule("only the firm writes up a case", firm_writes_cases)
    proved require kept_cases

    // The firm can end a quote, but never write one.
    only_own_quotes = quotes.all_changes(before.quotes, ((_, lawyer_id), _, quote) => {
      if is_firm { quote is none } else { lawyer_id == tx.user_id }
    })

    kept_quotes = tx.keeps_rule("nobody quotes in someone else's name", only_own_quotes)
    proved require kept_quotes

    // `tx.role` is from when the request began, and they may have joined the firm since.
    outsiders_quote = quotes.all_changes(before.quotes, ((_, lawyer_id), _, quote) => {
      quote is none or not roles.is_in_firm(tx.members, lawyer_id)
    })

    kept_outsiders = tx.keeps_rule("nobody who works for the firm quotes", outsiders_quote)
    proved require kept_outsiders

    // Otherwise a lawyer could be hired for another day than the one that they quoted for.
    quotes_end = hearings.all_changes(before.hearings, (id, was, hearing) => {
      rules.may_keep_quotes(was, hearing) or quotes.count_under(id) == 0
    })

    kept_quotes_end =
      tx.keeps_rule("filling, changing or canceling a hearing ends its quotes", quotes_end)
    proved require kept_quotes_end

    // One that came back would show the firm that it hadn't been withdrawn.
    barred_quotes_end = conflicts.all_changes(before.conflicts, (id, _, _) => {
      rules.have_met_no_conflict(before, after, quotes.all_with_key(it => it.lawyer, id).keys())
    })
      and companies.all_changes(before.companies, (_, was, company) => {
        was is none
          or was?.group_id == company?.group_id
          or rules.no_quote_has_met_a_conflict(before, after)
      })

    kept_barred = tx.keeps_rule("a quote that meets a conflict ends for good", barred_quotes_end)
    proved require kept_barred

    as_quoted = hearings.all_changes(before.hearings, (id, was, hearing) => {
      rules.is_hired_as_quoted(before, id, was, hearing, tx.now)
    })

    kept_as_quoted =
      tx.keeps_rule("an open hearing is filled in time, at the quoted fee", as_quoted)
    proved require kept_as_quoted

    screened = hearings.all_changes(before.hearings, (_, was, hearing) => {
      rules.is_hired_without_conflict(before, was, hearing)
    })

    kept_screened = tx.keeps_rule("nobody is hired against a conflict", screened)
    proved require kept_screened

    registered = hearings.all_changes(before.hearings, (_, was, hearing) => {
      rules.is_hired_while_registered(after, was, hearing)
    })

    kept_registered = tx.keeps_rule("nobody is hired once their registration is freed", registered)
    proved require kept_registered

    still_clear = conflicts.all_changes(
      before.conflicts,
      (id, _, _) => rules.has_no_conflict_ahead(after, id, tx.now),
    )
      and companies.all_changes(before.companies, (_, was, company) => {
        was is none
          or was?.group_id == company?.group_id
          or rules.nobody_has_conflict_ahead(after, tx.now)
      })

    kept_clear = tx.keeps_rule("nobody stays hired against a new conflict", still_clear)
    proved require kept_clear

    // This isn't an invariant, since a release with newer time zones could then refuse to start.
    timed_as_listed = hearings.all_changes(
      before.hearings,
      (_, was, hearing) => rules.is_timed_as_listed(was, hearing),
    )
    kept_times = tx.keeps_rule("a hearing takes up the time that's listed", timed_as_listed)
    proved require kept_times

    same_terms =
      hearings.all_changes(before.hearings, (_, was, hearing) => rules.keeps_terms(was, hearing))
    kept_terms = tx.keeps_rule("only a hearing's time changes under its lawyer", same_terms)
    proved require kept_terms

    rescheduled_in_turn = hearings.all_changes(before.hearings, (id, was, hearing) => {
      rules.is_rescheduled_in_turn(before, id, was, hearing, tx.now)
    })

    kept_turn = tx.keeps_rule(
      "a hearing is rescheduled for a time to come, before any report or minutes",
      rescheduled_in_turn,
    )
    proved require kept_turn

    new_times_told = hearings.all_changes(before.hearings, (id, was, hearing) => {
      rules.is_new_time_told(before, after, id, was, hearing)
    })

    kept_told = tx.keeps_rule("a lawyer is told of their hearing's new time", new_times_told)
    proved require kept_told

    own_reports = hearings.all_changes(before.hearings, (_, was, hearing) => {
      hearing?.stage is not some(:done(_))
        or was?.stage is some(:done(_))
        or rules.is_lawyers_own_step(tx.user_id, was, hearing, tx.now)
    })

    kept_reports = tx.keeps_rule("only its lawyer reports on a hearing", own_reports)
    proved require kept_reports

    debts_stand =
      hearings.all_changes(before.hearings, (_, was, hearing) => rules.keeps_debt(was, hearing))
    kept_debts = tx.keeps_rule("a fee stays owed until it's paid, once", debts_stand)
    proved require kept_debts

    no_show_unpaid = hearings.all_changes(before.hearings, (_, was, hearing) => {
      rules.pays_no_absentee(was, hearing)
    })

    kept_unpaid = tx.keeps_rule("a lawyer who didn't attend is never owed or paid", no_show_unpaid)
    proved require kept_unpaid

    hirings_numbered = hearings.all_changes(
      before.hearings,
      (_, was, hearing) => rules.is_hiring_numbered(was, hearing),
    )
    kept_numbers = tx.keeps_rule("each hiring takes the next number", hirings_numbered)
    proved require kept_numbers

    delegated_in_turn = delegations.all_changes(before.delegations, (key, _, delegation) => {
      is_firm and rules.may_change_delegation(before.hearings.get(key.0), key.1, delegation?.owner)
    })

    kept_delegations = tx.keeps_rule(
      "the firm delegates to the lawyer who is hired, until they report",
      delegated_in_turn,
    )
    proved require kept_delegations

    only_own_minutes = minutes.all_changes(before.minutes, (key, _, folder) => {
      not is_firm
        and rules.is_hiring_of(before.hearings.get(key.0), key.1, tx.user_id)
        and (folder is none or folder?.owner == tx.user_id)
    })

    kept_minutes =
      tx.keeps_rule("only the lawyer who is hired changes the minutes", only_own_minutes)
    proved require kept_minutes

    files_stay = papers.all_changes(before.papers, (_, _, _) => false)
      and delegations.all_changes(before.delegations, (_, _, _) => false)
      and minutes.all_changes(before.minutes, (_, _, _) => false)
    work_stays = hearings.all_changes(before.hearings, (_, _, _) => false)
      and quotes.all_changes(before.quotes, (_, _, _) => false)
    kept_apart =
      tx.keeps_rule("no file changes who is hired or what's owed", files_stay or work_stays)
    proved require kept_apart

    kept_history =
      tx.keeps_rule("history is never rewritten", events.all_old_rows(before.events, _ => false))
    proved require kept_history

    // The harm that the rules on conflicts are there to prevent, said of all the hearings at once.
    if not tx.skips_proof {
      proved require if rules.every_company_is_known(before)
          and rules.nobody_is_conflicted(before, tx.now) {
        rules.nobody_is_conflicted(after, tx.now)
      }

      // And the harm that the rules on freeing a registration are there to prevent.
      proved require if rules.freed_hearings_are_over(before, tx.now) {
        rules.freed_hearings_are_over(after, tx.now)
      }

      proved require rules.no_hiring_comes_back(before, after)
    }
  }

  // These are also tested on all the rows that a new release starts with.
  fn invariants(before: State, after: State, edit checks: saved_state.Checks) {
    State { groups, companies, conflicts, hearings, .. } = after

    groups_exist = companies.all_new_values(
      before.companies,
      it => it.group_id,
      id => groups.has(id),
    )
      and groups.all_changes(before.groups, (id, _, _) => {
        groups.has(id) or companies.count_by(it => it.group, id) == 0
      })

    kept_groups = checks.keeps_rule("every company is in a group", groups_exist)
    proved require kept_groups

    are_listed = hearings.all_new_values(
      before.hearings,
      it => it.parties,
      ids => ids.all(id => companies.has(id)),
    )
      and conflicts.all_changes(
        before.conflicts,
        (id, _, _) => screening.lists_only_known_companies(after, id),
      )
    checks.guard_rule("hearings and conflict lists name only the directory's companies", are_listed)

    // The proof for a start needs this, which reads all the rows.
    checks.guard_rule(
      "no stored row names an unknown company",
      before.companies.size() > 0 or rules.has_no_unknown_company(after),
    )
    proved require if rules.every_company_is_known(before) and checks.have_passed() {
      rules.every_company_is_known(after)
    }

    booked_once = hearings.all_changes(before.hearings, (id, was, hearing) => {
      rules.is_booked_once(after, id, was, hearing)
    })

    kept_booked_once = checks.keeps_rule("nobody is hired for hearings that overlap", booked_once)
    proved require kept_booked_once

    // That rule only reads the rows that changed. These lines carry it over to all of them.
    checks.guard_rule(
      "no stored hearings overlap",
      before.hearings.size() > 0 or rules.has_no_double_booking(after),
    )
    proved require if rules.nobody_is_double_booked(before) and checks.have_passed() {
      rules.nobody_is_double_booked(after)
    }
  }
}
