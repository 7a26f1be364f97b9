// What the server saves, and the rules that it follows. Rows are held in memory, and each change is
// synced to a log on disk before the reply is sent.
import server/members
import server/private_rows { Private }
import server/saved_state
import server/store
import ./roles { Role }
import ./rows/company { Company, CompanyIndexes, Group, GroupIndexes }
import ./rows/conflict_list { ConflictList }
import ./rows/document { Document, Folder }
import ./rows/event { Event, EventIndexes }
import ./rows/hearing { DatedNotes, Hearing, HearingIndexes }
import ./rows/move { Move }
import ./rows/profile { Profile, ProfileIndexes }
import ./rows/quote { Quote, QuoteIndexes }
import ./rules/on_accounts
import ./rules/on_cases
import ./rules/on_conflicts
import ./rules/on_directory
import ./rules/on_fees
import ./rules/on_files
import ./rules/on_hiring
import ./rules/on_registrations
import ./rules/on_times

// A form shows the message that follows each `where`.
pub type UserName = Text
  where not it.is_blank() and it.char_count() <= 100, "Enter a name of up to 100 characters."

pub type State {
  // By user id. Show these to others, and not email addresses.
  pub names: store.Table<Text, UserName> = store.Table(),

  // The directory, which everyone who is signed in may read.
  pub groups: store.Table<Text, Group, store.InMemory, GroupIndexes> = store.Table(),
  pub companies: store.Table<Text, Company, store.InMemory, CompanyIndexes> = store.Table(),
  pub moves: store.Table<Int, Move> = store.Table(),  // numbered from 0, as they happened

  // By lawyer.
  pub profiles: store.Table<Text, Profile, store.InMemory, ProfileIndexes> = store.Table(),
  pub conflicts: store.Table<Text, Private<ConflictList>> = store.Table(),
  pub last_read: store.Table<Text, Text> = store.Table(),  // an event's id

  // By hearing.
  pub hearings: store.Table<Text, Hearing, store.InMemory, HearingIndexes> = store.Table(),
  pub case_notes: store.Table<Text, Private<DatedNotes>> = store.Table(),
  pub papers: store.Table<Text, Private<Folder>> = store.Table(),

  // By hearing and hiring. Each row's owner is the lawyer of that hiring.
  pub delegations: store.Table<(Text, Int), Private<Document>> = store.Table(),
  pub minutes: store.Table<(Text, Int), Private<Folder>> = store.Table(),  // never an empty one

  // By hearing and lawyer.
  pub quotes: store.Table<(Text, Text), Quote, store.InMemory, QuoteIndexes> = store.Table(),

  // By id, which is in the order that they happened.
  pub events: store.Table<Text, Event, store.InMemory, EventIndexes> = store.Table(),
}

pub State is store.Tables { case_notes as "case_files" }

pub const database = saved_state.Database<State>.new()

// Users sign in with an email address that they've shown is theirs. Their session is in a cookie.
pub const store_options: saved_state.Options = saved_state.Options {
  members: members.Options {
    token_transport: :cookie,
    names: :confirmed_emails,
    // So that an admin who leaves can be removed by another. Any admin can then demote or disable
    // the rest.
    top_role: Role.admin.rank(),
  },
}

pub State is saved_state.Stored {
  keeps_members = true
  keeps_jobs = true
  keeps_files = true
  staff_role = Role.coordinator.rank()  // The lowest rank for an export that takes `Staff`.

  // This runs after every change, and nothing is saved if a rule is broken. src/rules/ has a file
  // for each subject. There, `was` is a row before the change, or none for a new one, and each
  // `proved require` has `stet prove` show that no mutation can break that rule.
  fn rules(before: State, after: State, edit tx: saved_state.Tx) {
    // A new table won't compile until it's listed here, which is the time to give it rules.
    State {
      names: _,
      groups: _,
      companies: _,
      moves: _,
      profiles: _,
      conflicts: _,
      last_read: _,
      hearings: _,
      case_notes: _,
      papers: _,
      delegations: _,
      minutes: _,
      quotes: _,
      events: _,
    } = after

    on_accounts.rules(before, after, edit tx)
    on_directory.rules(before, after, edit tx)
    on_cases.rules(before, after, edit tx)
    on_conflicts.rules(before, after, edit tx)
    on_registrations.rules(before, after, edit tx)
    on_hiring.rules(before, after, edit tx)
    on_times.rules(before, after, edit tx)
    on_fees.rules(before, after, edit tx)
    on_files.rules(before, after, edit tx)

    // The harms that those rules are there to prevent, said of all the hearings at once. Without a
    // `proved require` of its own, this function wouldn't pass theirs on to each mutation.
    if not tx.skips_proof {
      proved require if on_conflicts.every_company_is_known(before)
          and on_conflicts.nobody_is_conflicted(before, tx.now) {
        on_conflicts.nobody_is_conflicted(after, tx.now)
      }

      proved require if on_registrations.freed_hearings_are_over(before, tx.now) {
        on_registrations.freed_hearings_are_over(after, tx.now)
      }

      proved require on_hiring.no_hiring_comes_back(before, after)
    }
  }

  // These are also tested on all the rows that a new release starts with.
  fn invariants(before: State, after: State, edit checks: saved_state.Checks) {
    on_directory.invariants(before, after, edit checks)
    on_conflicts.invariants(before, after, edit checks)

    // A rule only reads the rows that changed. These lines carry that one over to all of them, and
    // the guard reads them all only at a start.
    checks.guard_rule(
      "no stored row names an unknown company",
      before.companies.size() > 0 or on_conflicts.has_no_unknown_company(after),
    )
    proved require if on_conflicts.every_company_is_known(before) and checks.have_passed() {
      on_conflicts.every_company_is_known(after)
    }

    // And the same for overlaps.
    on_times.invariants(before, after, edit checks)
    checks.guard_rule(
      "no stored hearings overlap",
      before.hearings.size() > 0 or on_times.has_no_double_booking(after),
    )
    proved require if on_times.nobody_is_double_booked(before) and checks.have_passed() {
      on_times.nobody_is_double_booked(after)
    }
  }
}
