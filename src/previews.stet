// A small image of each picture, so that people can tell which is which.
import calls
import server/backend { After, Request, Tx, User }
import server/backend_uploads { SavedFile }
import server/http
import ./access
import ./pictures
import ./rows { Picture, Preview }
import ./state { database, State }

// Lists show many previews just as they were uploaded, so they have to be small.
pub type Image = calls.Upload<2_000_000>

data NewPreview { picture_id: Text, image: Image }

NewPreview is backend_uploads.Change {
  fn save(self, _user: User, edit db: State, edit tx: Tx, file: SavedFile) {
    access.permit(tx.role, :manage_rights)
    picture = pictures.saved(db, @picture_id)
    if not file.is_picture() { fail calls.invalid("Choose a JPEG, PNG, GIF or WebP image.") }
    db.pictures.put(@picture_id, Picture {
      ..picture,
      preview: Preview { version: tx.new_id(), file: copy file },
    })
  }
}

export mutation upload(user: User, picture_id: Text, image: Image) -> After<NewPreview, ()> {
  run in background

  // This saves writing a file to disk for someone who will then be refused.
  access.permit(user.role, :manage_rights)
  After(NewPreview { picture_id, image })
}

export mutation remove(edit db: State, edit tx: Tx, seen: calls.Seen<pictures.PictureCard>) {
  access.permit(tx.role, :manage_rights)
  id = seen.value.id
  seen.check_unchanged(pictures.card(db, id))
  db.pictures.put(id, Picture { ..pictures.saved(db, id), preview: none })
}

pub fn send(caller: http.SignedIn<Text>, edit out: http.Stream, request: Request, id: Str) {
  folder = database.upload_folder()
  backend_uploads.send(request, caller, database.state(), folder, edit out, (db, _) => {
    pictures.saved(db, id).preview?.file else fail calls.not_found()
  })
}
