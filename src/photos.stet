// Photographs of each side of a leaf.
import calls
import server/backend { After, Request, Tx, User }
import server/backend_uploads { SavedFile }
import server/http
import ../share/link { LeafId }
import ../share/terms { Side }
import ./access
import ./picture
import ./records { Photo }
import ./revisions
import ./state { database, State }

pub type PhotoUpload = calls.Upload<12_000_000>

export mutation add(
  _user: User,
  leaf_id: LeafId,
  side: Side,
  photo: PhotoUpload,
) -> After<NewPhoto, ()> {
  run in background

  bytes =
    picture.without_metadata(photo.bytes) else fail calls.invalid("Choose a JPEG or a PNG picture.")

  // A file's name can say too much as well.
  After(NewPhoto {
    leaf_id,
    side,
    photo: calls.Upload { ..photo, client_file_name: side.name, bytes },
  })
}

data NewPhoto { leaf_id: LeafId, side: Side, photo: PhotoUpload }

NewPhoto is backend_uploads.Change {
  fn save(self, user: User, edit db: State, edit tx: Tx, file: SavedFile) {
    var leaf = access.leaf_to_change(db, user, @leaf_id)
    if leaf.photos.any(photo => photo.side == @side) {
      fail calls.invalid("The {@side.name} already has a photograph. Remove that one first.")
    }

    leaf.photos.push(Photo { id: tx.new_id(), side: @side, file })
    revisions.save_leaf(edit db, tx, @leaf_id, leaf)
  }
}

// This goes by the photo's id and not its side, so it can't remove one that the user hasn't seen.
export mutation remove(user: User, edit db: State, edit tx: Tx, leaf_id: LeafId, photo_id: Text) {
  var leaf = access.leaf_to_change(db, user, leaf_id)
  leaf.photos.retain(photo => photo.id != photo_id)
  revisions.save_leaf(edit db, tx, leaf_id, leaf)
}

pub fn send(
  caller: http.SignedIn<Text>,
  edit out: http.Stream,
  request: Request,
  leaf_id: LeafId,
  id: Str,
) {
  backend_uploads.send(
    request,
    caller,
    database.state(),
    database.upload_folder(),
    edit out,
    (db, _) => {
      access.leaf(db, leaf_id).photos.first_where(photo => photo.id == id)?.file
        else fail calls.not_found()
    },
  )
}
