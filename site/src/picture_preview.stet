// A picture's preview on its own screen, where rights staff can replace it.
import calls
import uploads
import extra/zoomable { Zoomable }
import ../../src/pictures { PictureCard }
import ../../src/previews
import ./picture_parts { Thumbnail }

action upload(picture_id: Text, file: File) {
  queue if running

  _ = await uploads.send(
    file,
    () => await Server.previews.upload(picture_id, file),
    group: picture_id,
  )
}

pub view Preview(picture: PictureCard) {
  <div class="preview">
    if picture.preview_version is some(version) {
      <Zoomable label="Preview">
        <img src="/previews/{picture.id}?v={version}" alt={picture.details.title}/>
      </Zoomable>
    } else {
      <Thumbnail picture={picture}/>
    }
  </div>
}

pub view PreviewEditor(picture: PictureCard) {
  live decision = calls.deciding_on(picture)
  live has_preview = picture.preview_version is not none

  fn upload_first(files: [File]) {
    if files.first() is some(file) { upload(picture.id, file) }
  }

  <uploads.DropZone class="stack preview-editor" on.files={upload_first(value)}>
    <Preview picture={picture}/>
    <div class="row">
      <uploads.FileButton
        accept="image/jpeg,image/png,image/gif,image/webp"
        multiple={false}
        on.files={upload_first(value)}
      >
        if @has_preview { "Replace" } else { "Add a preview" }
      </uploads.FileButton>
      if @has_preview {
        <button class="ghost" on.click={await Server.previews.remove(@decision.seen)}>
          "Remove the preview"
        </button>
      } else {
        <small class="muted">"Up to 2 MB"</small>
      }
    </div>
    <uploads.UploadList group={picture.id}/>
  </uploads.DropZone>
}
