// How a hearing's files are listed, sent and removed, on the firm's screens and the lawyers' alike.
import calls
import icons { Icon }
import locale
import uploads
import widgets/dialog
import ../../share/file_limits { max_at_once, max_bytes }
import ../../src/documents { ListedFile }

// The children go beside the file's name.
pub view FileRow(hearing_id: Str, file: ListedFile, children: view()) {
  <li>
    <div>
      <a href="/files/{hearing_id}/{file.id}" download>{file.name}</a>
      <small>
        "{locale.file_size(file.size)} · {locale.date_time(file.sent_at)}"
        if file.sender is some(name) { " · {name}" }
      </small>
    </div>
    children()
  </li>
}

pub view RemoveButton(file: ListedFile, on.remove) {
  <button
    class="ghost icon"
    aria-label="Remove {file.name}"
    title="Remove"
    on.click={
      if await dialog.confirm(
        "Remove {file.name}?",
        detail: "Its link stops working. A copy that was downloaded can't be taken back.",
        accept: "Remove",
        is_destructive: true,
      ) {
        await on.remove()
      }
    }
  >
    <Icon name={icons.trash_2}/>
  </button>
}

// The files that are chosen or dropped together go in one call, so all are saved or none is.
pub view SendFiles(label: Str, max_files: Int = max_at_once, on.send: List<File>) {
  action send(files: List<File>) {
    overlap if running

    check_limits(files, max_files)
    await on.send(files)
  }

  <uploads.DropZone class="send-files" on.files={send(value)}>
    <uploads.FileButton
      accept="application/pdf,image/jpeg,image/png"
      multiple={max_files > 1}
      on.files={send(value)}
    >
      <Icon name={icons.upload}/>{label}
    </uploads.FileButton>
    <small class="muted">
      "PDF, JPEG or PNG, up to {locale.file_size(max_bytes)}."
      if max_files > 1 {
        " Up to {max_files} at once. If one is refused, none is saved."
      }
    </small>
    if send.running {
      for i, file in uploads.sending key i {
        <label>{file.name}<progress value={file.bytes_sent} max={file.size}></progress></label>
      }
    }
  </uploads.DropZone>
}

// The server refuses these too, but can't say which file it was.
fn check_limits(files: [File], max_files: Int) {
  if files.size > max_files {
    fail calls.invalid("Send no more than {max_files.with_noun("file", "files")} at once.")
  }

  for file in files {
    if Files.size(file) > max_bytes {
      fail calls.invalid("\"{Files.name(file)}\" is over {max_bytes.with_commas()} bytes.")
    }
  }
}
