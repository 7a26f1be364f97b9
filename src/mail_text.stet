// What a mail about a hearing says. It has no more than the board does, since the firm can't take a
// mail back.
import ../share/listing { Listing }
import ./rows/event { Event, Happening }
import ./state { State }
import ./wording

pub data MailText { subject: Text, body: Text }

// This is none if what has happened since has put the mail out of date.
pub fn for_lawyer(db: State, site_url: Href, event_id: Str, event: Event) -> MailText? {
  headline = try wording.for_lawyer(event.what).headline
  listing = try listing_for_lawyer(db, event_id, event)
  compose(headline, listing, times_for_lawyer(db, event_id, event), "{site_url}/updates")
}

pub fn for_coordinator(site_url: Href, event: Event) -> MailText? {
  headline = try wording.headline_for_coordinator(event.what)
  compose(headline, event.listing, Times {}, "{site_url}/hearings/{event.hearing_id}")
}

// Whether the listing's time is the news, and the others that its reader may know the hearing by.
data Times { is_new: Bool = false, earlier: List<Text> = [] }

fn compose(headline: Str, listing: Listing, times: Times, link: Href) -> MailText {
  label = if times.is_new { "New time: " } else { "" }
  var body: Text = "{headline}.\n\n{listing.place()}\n{label}{listing.day_and_hours()} local time\n"
  for time in times.earlier { body.add("Old time: {time} local time\n") }
  body.add("\n{link}\n")
  MailText { subject: "{headline}: the hearing on {listing.day}", body }
}

// ## The times that a lawyer is given

// Letters are retried in any order, so any one could be the last that a lawyer reads. This gives
// the hearing at the newest time that they've been told of, or none if the letter is out of date.
fn listing_for_lawyer(db: State, event_id: Str, event: Event) -> Listing? {
  since = db.events.all_with_key(it => it.hearing, event.hearing_id).after(event_id).values()
  own = since.filter(later => later.lawyer_id == event.lawyer_id)
  if own.any(later => later.what is :hired or ends_hiring(later.what)) { return none }

  listing = own.last_where(later => later.what is :rescheduled(_))?.listing else event.listing
  if event.what == :rescheduled(listing) { none } else { some(listing) }
}

fn ends_hiring(what: Happening) -> Bool {
  what is :released | :stepped_down | :conflicted | :canceled
}

fn times_for_lawyer(db: State, event_id: Str, event: Event) -> Times {
  match event.what {
    :rescheduled(was) => Times { is_new: true, earlier: [was.day_and_hours()] }
    what if ends_hiring(what) => Times { earlier: other_times_in_hiring(db, event_id, event) }
    else => Times {}
  }
}

// The other times that a hearing had during the hiring that has ended, in the order that it first
// had them. The letters about those may have been dropped, so its lawyer could know it by any one.
fn other_times_in_hiring(db: State, ending_id: Str, ending: Event) -> List<Text> {
  events = db.events.all_with_key(it => it.hearing, ending.hearing_id).before(ending_id).values()
  start = events.find_last_where(it => it.what is :hired) else panic("every hiring is recorded")
  timed = events[start..].filter(it => it.what is :hired | :rescheduled(_))
  times = Set.of(timed.map(it => it.listing.day_and_hours()))
  times.keys().filter(time => time != ending.listing.day_and_hours())
}
