// The papers that back a claim, such as the statement of facts or a weather report.
import calls { Upload }
import server/backend { After, Request, Tx, User }
import server/backend_uploads { SavedFile }
import server/http
import server/private_rows { Private }
import ./access
import ./sign_off
import ./state { database, Document, State }

const max_documents_per_side = 50

export mutation attach(
  _user: User,
  id: Text,
  upload: Upload<10_000_000>,
) -> After<NewDocument, ()> {
  run in background

  After(NewDocument { call_id: id, upload })
}

data NewDocument { call_id: Text, upload: Upload<10_000_000> }

NewDocument is backend_uploads.Change {
  fn save(self, user: User, edit db: State, edit tx: Tx, contents: SavedFile) {
    file = access.file_to_change(db, user, @call_id)
    sign_off.check_is_not_closed(file)
    if file.documents.count(it => it.by.side == file.side) >= max_documents_per_side {
      fail calls.invalid("A side can attach at most {max_documents_per_side} documents.")
    }

    document = Document {
      number: file.documents.size + 1,
      contents,
      by: access.signature(db, tx, file.side),
    }

    db.documents.insert((file.id, document.number), Private(file.customer_id, document))
  }
}

pub fn send(
  caller: http.SignedIn<Text>,
  edit out: http.Stream,
  request: Request,
  id: Str,
  number: Int,
) {
  folder = database.upload_folder()
  backend_uploads.send(request, caller, database.state(), folder, edit out, (db, user) => {
    access.document(db, user, id, number).contents
  })
}
