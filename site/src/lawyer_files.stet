// A hearing's files, as its lawyer sees them.
import icons { Icon }
import ../../src/documents { ListedFile }
import ./file_parts { FileRow }

pub view PapersCard(hearing_id: Str, files: [ListedFile]) {
  <article class="card stack papers">
    <header><h2><Icon name={icons.paperclip}/>"Papers"</h2></header>
    if files.is_empty() { <p class="muted">"The firm hasn't added any papers."</p> }
    <ul class="files">
      for file in files { <FileRow hearing_id={hearing_id} file={file}></FileRow> }
    </ul>
  </article>
}

pub view DelegationCard(hearing_id: Str, file: ListedFile?) {
  <article class="card stack delegation">
    <header><h2><Icon name={icons.signature}/>"Delegation of powers"</h2></header>
    if file is some(delegation) {
      <ul class="files"><FileRow hearing_id={hearing_id} file={delegation}></FileRow></ul>
    } else {
      <p class="muted">"The firm hasn't added your delegation."</p>
    }
  </article>
}
