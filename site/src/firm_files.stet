// A hearing's files, as the firm sees them.
import calls
import icons { Icon }
import ../../src/delegations { Addressee }
import ../../src/dossier { Dossier }
import ../../src/papers
import ./file_parts { FileRow, RemoveButton, SendFiles }

pub view PapersCard(hearing: Dossier) {
  <article class="card stack papers">
    <header><h2><Icon name={icons.paperclip}/>"Papers"</h2></header>
    if hearing.papers.is_empty() { <p class="muted">"There are no papers."</p> }
    <ul class="files">
      for file in hearing.papers {
        <FileRow hearing_id={hearing.id} file={file}>
          <RemoveButton file={file} on.remove={await Server.papers.remove(hearing.id, file.id)}/>
        </FileRow>
      }
    </ul>
    if hearing.situation.stage is :open | :hired(_) {
      <SendFiles label="Add papers" on.send={await Server.papers.add(hearing.id, value)}/>
    }
  </article>
}

pub view DelegationCard(hearing: Dossier) {
  live stage = hearing.situation.stage
  live has_valid = hearing.delegations.any(it => not it.is_void)

  // The lawyer may change while the file is being chosen.
  live decision = calls.deciding_on(Addressee {
    hearing_id: hearing.id,
    lawyer_id: if @stage is :hired(engagement) { some(engagement.lawyer_id) } else { none },
  })

  if @stage is :hired(_) or not hearing.delegations.is_empty() {
    <article class="card stack delegation">
      <header><h2><Icon name={icons.signature}/>"Delegation of powers"</h2></header>
      <ul class="files">
        for listed in hearing.delegations key listed.file.id {
          <FileRow hearing_id={hearing.id} file={listed.file}>
            <span class="muted">"For {listed.lawyer}"</span>
            if listed.is_void { <span class="badge danger">"Void"</span> }
            if @stage is not :done(_) {
              <RemoveButton
                file={listed.file}
                on.remove={await Server.delegations.remove(hearing.id, listed.file.id)}
              />
            }
          </FileRow>
        }
      </ul>
      if @stage is :hired(_) and hearing.hired is some(hired) {
        <SendFiles
          label={if @has_valid { "Replace delegation" } else { "Add delegation" }}
          max_files={1}
          on.send={for file in value { await Server.delegations.send(@decision.seen, file) }}
        />
        <p class="muted">
          "It has to be signed, and in the name of {hired.lawyer.name}, {hired.lawyer.registration}."
        </p>
      }
    </article>
  }
}

pub view MinutesCard(hearing: Dossier) {
  if hearing.phase is :report_due | :to_pay | :paid or not hearing.minutes.is_empty() {
    <article class="card stack minutes">
      <header><h2><Icon name={icons.stamp}/>"Minutes"</h2></header>
      if hearing.minutes.is_empty() { <p class="muted">"The lawyer hasn't sent any."</p> }
      <ul class="files">
        for listed in hearing.minutes key listed.file.id {
          <FileRow hearing_id={hearing.id} file={listed.file}>
            if listed.is_from_ended_hiring { <span class="badge">"Earlier hiring"</span> }
          </FileRow>
        }
      </ul>
    </article>
  }
}
