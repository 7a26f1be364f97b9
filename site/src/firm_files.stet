// A hearing's files, as the firm sees them.
import icons { Icon }
import ../../src/dossier { Dossier }
import ../../src/papers
import ./file_parts { FileRow, RemoveButton, SendFiles }

pub view PapersCard(hearing: Dossier) {
  <article class="card stack papers">
    <header><h2><Icon name={icons.paperclip}/>"Papers"</h2></header>
    if hearing.papers.is_empty() { <p class="muted">"There are no papers."</p> }
    <ul class="files">
      for file in hearing.papers {
        <FileRow hearing_id={hearing.id} file={file}>
          <RemoveButton file={file} on.remove={await Server.papers.remove(hearing.id, file.id)}/>
        </FileRow>
      }
    </ul>
    if hearing.situation.stage is :open | :hired(_) {
      <SendFiles label="Add papers" on.send={await Server.papers.add(hearing.id, value)}/>
    }
  </article>
}
