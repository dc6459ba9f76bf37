// The documents on a port call, which either side can add to until it's closed or void.
import browser
import calls { CallError }
import icons { Icon }
import uploads
import ../../share/claim_file { ClaimFile }
import ../../share/direction { isolated, without_controls }
import ../../share/wording { timestamp }
import ../../src/documents
import ./signer { Signer }

action attach(chosen: File, call_id: Text) {
  overlap if running

  // Stet's own messages quote the file's name, and may put it in front of them too.
  name = without_controls(Files.name(chosen))
  file = if name == Files.name(chosen) { chosen } else { File([chosen], name) }
  _ = await uploads.send(
    file,
    () => await Server.documents.attach(call_id, file) catch error {
      fail CallError { ..error, message: error.message.replace(name, isolated(name)) }
    },
    group: call_id,
  )
}

pub view DocumentList(file: ClaimFile) {
  <div class="stack">
    <ul class="list documents">
      for paper in file.documents {
        <li>
          <Icon name={icons.paperclip}/>
          <div class="who">
            <a href="/documents/{file.id}/{paper.number}" rel="external" target="_blank">
              {isolated(paper.name)}
            </a>
            <small>
              "{paper.by.side.title}: " <Signer by={paper.by}/> ", {timestamp(paper.by.at)}"
            </small>
          </div>
        </li>
      }
    </ul>
    if file.can_change() {
      <uploads.DropZone class="empty" on.files={for chosen in value { attach(chosen, file.id) }}>
        <p>
          "Drop the statement of facts, a deck log or a weather report here, up to 10 MB each. Both sides will see it, and it can't be removed."
        </p>
        <uploads.FileButton on.files={for chosen in value { attach(chosen, file.id) }}>
          "Attach documents"
        </uploads.FileButton>
      </uploads.DropZone>
    } else if file.documents.is_empty() {
      <p class="empty">"No documents were attached."</p>
    }
    <uploads.UploadList group={file.id}/>
  </div>
}
