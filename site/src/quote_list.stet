// The quotes that a coordinator chooses from.
import avatar { Avatar }
import icons { Icon }
import locale
import ../../src/dossier { Dossier, LawyerCard, ListedQuote }
import ./parts { reais }

pub view QuoteList(hearing: Dossier) {
  <article class="card stack">
    <header><h2><Icon name={icons.hand_coins}/>"Quotes"</h2></header>
    if hearing.quotes.is_empty() {
      <p class="empty">"Nobody has quoted yet."</p>
    } else {
      <ul class="quotes">
        for quote in hearing.quotes { <QuoteRow quote={quote}/> }
      </ul>
    }
  </article>
}

view QuoteRow(quote: ListedQuote) {
  <li>
    <LawyerLine lawyer={quote.lawyer} fee={quote.fee}/>
    if not quote.message.is_blank() { <q>{quote.message}</q> }
  </li>
}

pub view LawyerLine(lawyer: LawyerCard, fee: Int) {
  <div class="lawyer">
    <Avatar name={lawyer.name}/>
    <div>
      <strong>{lawyer.name}</strong>
      <small>"{lawyer.registration} · {lawyer.town}"</small>
      <small>
        "{lawyer.phone} · joined {locale.moment_date(lawyer.joined_at, :month_and_year)}"
      </small>
    </div>
    <span class="fee">{reais(fee)}</span>
  </div>
}
