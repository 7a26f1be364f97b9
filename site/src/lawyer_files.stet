// A hearing's files, as its lawyer sees them.
import icons { Icon }
import ../../src/cases { Case }
import ../../src/documents { ListedFile }
import ../../src/minutes
import ./file_parts { FileRow, RemoveButton, SendFiles }

pub view PapersCard(hearing_id: Str, files: [ListedFile]) {
  <article class="card stack papers">
    <header><h2><Icon name={icons.paperclip}/>"Papers"</h2></header>
    if files.is_empty() { <p class="muted">"The firm hasn't added any papers."</p> }
    <ul class="files">
      for file in files { <FileRow hearing_id={hearing_id} file={file}></FileRow> }
    </ul>
  </article>
}

pub view DelegationCard(hearing_id: Str, file: ListedFile?) {
  <article class="card stack delegation">
    <header><h2><Icon name={icons.signature}/>"Delegation of powers"</h2></header>
    if file is some(delegation) {
      <ul class="files"><FileRow hearing_id={hearing_id} file={delegation}></FileRow></ul>
    } else {
      <p class="muted">"The firm hasn't added your delegation."</p>
    }
  </article>
}

pub view MinutesCard(case: Case) {
  live id = case.assignment.id
  live may_add = case.assignment.phase is :report_due | :to_pay | :paid

  if @may_add or not case.minutes.is_empty() {
    <article class="card stack minutes">
      <header><h2><Icon name={icons.stamp}/>"Minutes"</h2></header>
      if case.minutes.is_empty() {
        <p class="muted">
          "Send the court's minutes (ata) when you have them, even after your report."
        </p>
      }
      <ul class="files">
        for file in case.minutes {
          <FileRow hearing_id={@id} file={file}>
            if case.assignment.phase is not :paid {
              <RemoveButton file={file} on.remove={await Server.minutes.remove(@id, file.id)}/>
            }
          </FileRow>
        }
      </ul>
      if @may_add {
        <SendFiles label="Add minutes" on.send={await Server.minutes.add(@id, value)}/>
      }
    </article>
  }
}
