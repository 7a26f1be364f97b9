// The hearings that a lawyer may quote for, day by day.
import locale
import text_search
import time
import widgets/tabs
import ../../share/places { Uf }
import ../../src/board { Opening }
import ../../src/conflicts { OwnConflicts }
import ../../src/profiles
import ../../src/quotes
import ./first_steps { ConflictsStep, DetailsStep }
import ./layout { Shell }
import ./parts { reais, subject_line }
import ./quote_form { QuoteDialog }

type Scope = home | everywhere | quoted

view BoardScreen(edit scope: Scope = :home, edit search: Text = "") at "/board" in Shell {
  live details = await Server.profiles.mine()
  live conflict_list = await Server.conflicts.mine()
  live openings = await Server.board.list()

  <title>"Board"</title>
  match @details {
    none => <DetailsStep/>
    some(_) if @conflict_list.confirmed_at is none => <ConflictsStep mine={@conflict_list}/>
    some(own) => {
      <hgroup>
        <h1>"Stand-ins wanted"</h1>
        <p>"Checked against your conflicts. Times are local to each court."</p>
      </hgroup>
      <DirectoryPrompt mine={@conflict_list}/>
      <Board openings={@openings} home={own.uf} scope={edit @scope} search={edit @search}/>
    }
  }
}

view DirectoryPrompt(mine: OwnConflicts) {
  live has_additions = not mine.added_since.is_empty()
  live has_moves = not mine.moved_since.is_empty()

  if @has_additions or @has_moves {
    <p class="alert warning">
      <span>
        if @has_additions { "The directory has new companies. " }
        if @has_moves { "A company has changed group. " }
        <a href="/conflicts">"Check your conflicts"</a>
      </span>
    </p>
  }
}

view Board(openings: [Opening], home: Uf, edit scope: Scope, edit search: Text) {
  live found = openings.filter(it => is_match(it, @search))
  live shown = @found.filter(it => is_in(it, @scope, home))
  live days = Set.of(@shown.map(it => it.posting.listing.day))

  <div class="toolbar">
    <tabs.Tabs
      id="scope"
      aria-label="Show"
      items={Scope.all}
      selected={@scope}
      on.select={@scope = value}
    >
      view label(choice) {
        match choice {
          :home => "{home.title}"
          :everywhere => "All Brazil"
          :quoted => "Quoted"
        }
        " "
        <span class="badge">"{@found.count(it => is_in(it, choice, home))}"</span>
      }
    </tabs.Tabs>
    <input type="search" aria-label="Search" placeholder="Town or subject" value={edit @search}/>
  </div>
  <tabs.Panel id="scope" class="stack">
    if @shown.is_empty() {
      <p class="empty">
        if @scope is :quoted {
          "You have no quotes waiting for an answer."
        } else {
          "There are no hearings here just now. New ones appear as they're posted."
        }
      </p>
    }
    for day in @days key "{day}" {
      <Day day={day} openings={@shown.filter(it => it.posting.listing.day == day)}/>
    }
  </tabs.Panel>
}

fn is_match(opening: Opening, search: Str) -> Bool {
  listing = opening.posting.listing
  text_search.contains("{listing.place()} {subject_line(listing)}", search)
}

fn is_in(opening: Opening, scope: Scope, home: Uf) -> Bool {
  match scope {
    :home => opening.posting.listing.uf == home
    :everywhere => true
    :quoted => opening.quote is not none
  }
}

view Day(day: time.Date, openings: [Opening]) {
  <div class="day">
    <h2>{locale.date(day, :full)}</h2>
    <ul class="card agenda">
      for opening in openings key opening.posting.id { <OpeningRow opening={opening}/> }
    </ul>
  </div>
}

view OpeningRow(opening: Opening) {
  live listing = opening.posting.listing
  live name = "{@listing.town}, {locale.date(@listing.day, :month_and_day)}, {@listing.hours()}"
  var is_quoting = false

  <li>
    <span class="hours">{@listing.hours()}</span>
    <div><strong>{@listing.place()}</strong><small>{subject_line(@listing)}</small></div>
    <div class="row">
      if opening.quote is some(sent) {
        <span class="badge success">"You quoted {reais(sent.fee)}"</span>
        <button
          class="ghost small"
          aria-label="Withdraw from {@name}"
          on.click={await Server.quotes.withdraw(opening.posting.id)}
        >
          "Withdraw"
        </button>
      }
      if not opening.is_free {
        <span class="badge warning">"You're hired at that time"</span>
      } else {
        verb = if opening.quote is none { "Quote" } else { "Requote" }
        <button class="small" aria-label="{verb} for {@name}" on.click={@is_quoting = true}>
          {verb}
        </button>
      }
    </div>
    if @is_quoting {
      <QuoteDialog opening={opening} on.close={@is_quoting = false}/>
    }
  </li>
}
