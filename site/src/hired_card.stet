// The lawyer whom the firm has hired for a hearing.
import calls
import icons { Icon }
import widgets/dialog
import ../../src/dossier { Dossier, HiredLawyer }
import ../../src/endings
import ./quote_list { LawyerLine }

pub view HiredCard(hearing: Dossier, hired: HiredLawyer) {
  live decision = calls.deciding_on(hearing.situation)

  <article class="card stack hired">
    <header><h2><Icon name={icons.user_check}/>"Stand-in"</h2></header>
    <LawyerLine lawyer={hired.lawyer} fee={hired.fee}/>
    <div class="row">
      <button
        on.click={
          detail = "They lose the case notes and the fee, and the hearing needs a lawyer again."
          if await dialog.confirm(
            "Release {hired.lawyer.name}?",
            detail: detail,
            accept: "Release",
            is_destructive: true,
          ) {
            await Server.endings.release(@decision.seen)
          }
        }
      >
        "Release lawyer"
      </button>
    </div>
  </article>
}
