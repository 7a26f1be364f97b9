// The quotes that a coordinator chooses from.
import avatar { Avatar }
import calls
import icons { Icon }
import locale
import widgets/dialog
import ../../src/dossier { Dossier, LawyerCard, ListedQuote }
import ../../src/hiring { Offer }
import ./parts { reais }

pub view QuoteList(hearing: Dossier) {
  <article class="card stack">
    <header><h2><Icon name={icons.hand_coins}/>"Quotes"</h2></header>
    if hearing.quotes.is_empty() {
      <p class="empty">"Nobody has quoted yet."</p>
    } else {
      <ul class="quotes">
        for quote in hearing.quotes { <QuoteRow hearing={hearing} quote={quote}/> }
      </ul>
    }
  </article>
}

view QuoteRow(hearing: Dossier, quote: ListedQuote) {
  live decision = calls.deciding_on(Offer {
    hearing_id: hearing.id,
    terms: hearing.terms,
    lawyer_id: quote.lawyer_id,
    registration: quote.lawyer.registration,
    fee: quote.fee,
  })

  <li>
    <LawyerLine lawyer={quote.lawyer} fee={quote.fee}/>
    if not quote.message.is_blank() { <q>{quote.message}</q> }
    if not quote.other_hearings.is_empty() {
      <p class="alert" class.warning={quote.is_free} class.danger={not quote.is_free}>
        if quote.is_free { "Also hired that day: " } else { "Already hired at that time: " }
        {locale.list(quote.other_hearings.map(other => "{other.town} {other.hours()}"))}
      </p>
    }
    <button
      class="small"
      aria-label="Accept {quote.lawyer.name}'s quote"
      disabled={not quote.is_free}
      on.click={
        question = "Hire {quote.lawyer.name} for {reais(quote.fee)}?"
        if await dialog.confirm(
          question,
          detail: "Their conflicts are checked again, and then they get the case notes.",
          accept: "Hire",
        ) {
          await Server.hiring.accept(@decision.seen)
        }
      }
    >
      "Accept"
    </button>
  </li>
}

pub view LawyerLine(lawyer: LawyerCard, fee: Int) {
  <div class="lawyer">
    <Avatar name={lawyer.name}/>
    <div>
      <strong>{lawyer.name}</strong>
      <small>"{lawyer.registration} · {lawyer.town}"</small>
      <small>
        "{lawyer.phone} · joined {locale.moment_date(lawyer.joined_at, :month_and_year)}"
      </small>
    </div>
    <span class="fee">{reais(fee)}</span>
  </div>
}
