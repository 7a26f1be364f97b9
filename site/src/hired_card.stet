// The lawyer whom the firm has hired for a hearing, and how their work stands.
import calls
import icons { Icon }
import widgets/dialog
import ../../src/dossier { Dossier, HiredLawyer, Situation }
import ../../src/endings
import ../../src/settling
import ./parts { WorkDone, reais }
import ./quote_list { LawyerLine }

pub view HiredCard(hearing: Dossier, hired: HiredLawyer) {
  <article class="card stack hired">
    <header><h2><Icon name={icons.user_check}/>"Stand-in"</h2></header>
    <LawyerLine lawyer={hired.lawyer} fee={hired.fee}/>
    if hearing.situation.stage is :done(work) {
      <WorkDone work={work}/>
      if hearing.phase is :to_pay {
        <Payment situation={hearing.situation} hired={hired} has_minutes={hearing.lack is none}/>
      }
    } else {
      <div class="row"><ReleaseButton situation={hearing.situation} name={hired.lawyer.name}/></div>
    }
  </article>
}

view ReleaseButton(situation: Situation, name: Str) {
  live decision = calls.deciding_on(situation)

  <button
    on.click={
      detail = "They lose the case notes and the fee, any delegation is void, and the hearing needs a lawyer again."
      if await dialog.confirm(
        "Release {name}?",
        detail: detail,
        accept: "Release",
        is_destructive: true,
      ) {
        await Server.endings.release(@decision.seen)
      }
    }
  >
    "Release lawyer"
  </button>
}

view Payment(situation: Situation, hired: HiredLawyer, has_minutes: Bool) {
  live decision = calls.deciding_on(situation)

  <div class="row">
    <span>"Pix key: " <code>{hired.pix_key}</code></span>
    <button
      class="primary end"
      on.click={
        question = "Has the firm paid {reais(hired.fee)} to {hired.lawyer.name}?"
        saw_minutes = has_minutes
        warning = if saw_minutes { "" } else { "No minutes have been sent for this hearing. " }
        if await dialog.confirm(
          question,
          detail: "{warning}This can't be undone.",
          accept: "Yes, it's paid",
        ) {
          await Server.settling.record_payment(@decision.seen, saw_minutes: saw_minutes)
        }
      }
    >
      "Mark as paid"
    </button>
  </div>
}
