// The dialog in which a lawyer names their fee.
import calls
import locale
import widgets/dialog { Dialog }
import ../../src/board { Opening }
import ../../src/quotes
import ./fields { Field, FormButtons }
import ./parts { subject_line }

pub view QuoteDialog(opening: Opening, on.close) {
  live listing = opening.posting.listing
  live decision = calls.deciding_on(opening.posting)
  live earlier_fee = if opening.quote is some(sent) { "{sent.fee}" } else { "" }

  <Dialog aria-label="Your quote" on.close={on.close()}>
    <hgroup>
      <h2>{@listing.place()}</h2>
      <p>"{locale.date(@listing.day, :full)}, {@listing.hours()}"</p>
      <p>{subject_line(@listing)}</p>
    </hgroup>
    <form
      on.submit={
        await Server.quotes.send(@decision.seen, form)
        on.close()
      }
    >
      <Field
        label="Your fee, in whole reais"
        hint="Include any travel. If the firm accepts, you're hired at this fee."
        name="fee"
        value={@earlier_fee}
        inputmode="numeric"
        required
        autofocus
      />
      <Field
        label="Message (optional)"
        name="message"
        value={opening.quote?.message else ""}
        autocomplete="off"
      />
      <FormButtons label="Send quote" on.cancel={on.close()}/>
    </form>
  </Dialog>
}
