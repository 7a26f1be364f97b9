// The lawyer whom the firm has hired for a hearing.
import icons { Icon }
import ../../src/dossier { HiredLawyer }
import ./quote_list { LawyerLine }

pub view HiredCard(hired: HiredLawyer) {
  <article class="card stack hired">
    <header><h2><Icon name={icons.user_check}/>"Stand-in"</h2></header>
    <LawyerLine lawyer={hired.lawyer} fee={hired.fee}/>
  </article>
}
