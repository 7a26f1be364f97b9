// What has happened to a lawyer's quotes and hearings.
import locale
import widgets/relative_time { RelativeTime }
import ../../src/updates { Update }
import ./layout { Shell }

view UpdatesScreen() at "/updates" in Shell {
  live latest = await Server.updates.list()

  <title>"Updates"</title>
  <header>
    <h1>"Updates"</h1>
    if @latest.any(it => it.is_new) and @latest.first() is some(newest) {
      <button on.click={await Server.updates.mark_read(newest.id)}>"Mark all as read"</button>
    }
  </header>
  if @latest.is_empty() {
    <p class="empty">"The firm's answers to your quotes will be here."</p>
  } else {
    <ul class="card agenda">
      for update in @latest { <UpdateRow update={update}/> }
    </ul>
  }
}

view UpdateRow(update: Update) {
  live listing = update.listing

  <li>
    <div>
      <strong>{update.text}</strong>
      <small>"{@listing.place()} · {locale.date(@listing.day)}, {@listing.hours()}"</small>
      if update.was is some(was) { <small>"Was {locale.date(was.day)}, {was.hours()}"</small> }
    </div>
    <div class="row">
      if update.is_new { <span class="badge primary">"New"</span> }
      <small><RelativeTime at={update.at} is_past={true}/></small>
      if update.case_id is some(id) { <a class="button small" href="/cases/{id}">"Open"</a> }
    </div>
  </li>
}
