// Showing a leaf's photographs, and adding and removing them.
import uploads
import extra/zoomable { Zoomable }
import widgets/dialog
import ../../share/link { LeafId }
import ../../share/names
import ../../share/terms { Side }
import ../../src/photos
import ../../src/workbench { LeafLabel }

pub fn photo_id(leaf: LeafLabel, side: Side) -> Text? {
  if side is :recto { leaf.recto_photo } else { leaf.verso_photo }
}

// Draws nothing if that side has no photograph.
pub view PhotoView(leaf: LeafLabel, side: Side) {
  if photo_id(leaf, side) is some(id) {
    label = "The {side.name} of {names.shown(leaf.name)}"
    <div class="photo" key={id}>
      <Zoomable label={label} fills={true}>
        <img src="/photos/{leaf.id}/{id}" alt={label}/>
      </Zoomable>
    </div>
  }
}

pub view Photographs(leaf: LeafLabel, may_change: Bool) {
  <div class="photographs">
    for side in Side.all {
      <figure>
        if photo_id(leaf, side) is some(id) {
          <PhotoView leaf={leaf} side={side}/>
          <figcaption>
            {side.label}
            if may_change { <RemoveButton leaf_id={leaf.id} side={side} id={id}/> }
          </figcaption>
        } else {
          if may_change {
            <PhotoDrop leaf_id={leaf.id} side={side}/>
          } else {
            <p class="blank">"No photograph"</p>
          }
          <figcaption>{side.label}</figcaption>
        }
      </figure>
    }
  </div>
}

action attach(files: List<File>, leaf_id: LeafId, side: Side) {
  overlap if running

  file = files.first() else return
  _ = await uploads.send(
    file,
    () => await Server.photos.add(leaf_id, side, file),
    group: "{leaf_id} {side.name}",
  )
}

view PhotoDrop(leaf_id: LeafId, side: Side) {
  <uploads.DropZone
    class="blank"
    aria-label="Drop the {side.name} here"
    on.files={attach(value, leaf_id, side)}
  >
    <uploads.FileButton
      accept="image/jpeg,image/png"
      multiple={false}
      on.files={attach(value, leaf_id, side)}
    >
      "Add the {side.name}"
    </uploads.FileButton>
    <small>"A JPEG or PNG of up to 12 MB"</small>
    <uploads.UploadList group="{leaf_id} {side.name}"/>
  </uploads.DropZone>
}

view RemoveButton(leaf_id: LeafId, side: Side, id: Text) {
  <button
    class="ghost small"
    aria-label="Remove the {side.name}'s photograph"
    on.click={
      shown = copy id
      if await dialog.confirm(
        "Remove this photograph?",
        accept: "Remove it",
        is_destructive: true,
      ) {
        await Server.photos.remove(leaf_id, shown)
      }
    }
  >
    "Remove"
  </button>
}
