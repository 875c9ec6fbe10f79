// How a picture is shown in lists and tables.
import icons { Icon }
import ../../src/pictures { PictureCard }
import ../../src/rows { PictureKind }

pub view Thumbnail(picture: PictureCard) {
  <span class="thumbnail kind-{picture.details.kind.name}">
    if picture.preview_version is some(version) {
      <img src="/previews/{picture.id}?v={version}" alt="" loading="lazy"/>
    } else {
      <KindIcon kind={picture.details.kind}/>
    }
  </span>
}

view KindIcon(kind: PictureKind) {
  match kind {
    :photograph => <Icon name={icons.camera}/>
    :illustration => <Icon name={icons.pen_tool}/>
    :artwork => <Icon name={icons.palette}/>
    :map => <Icon name={icons.map}/>
    :diagram => <Icon name={icons.shapes}/>
  }
}

// `children` is the small print under the title. With `fills_row`, a whole table row is the link.
pub view PictureLink(picture: PictureCard, fills_row: Bool = false, children: view()) {
  <div class="picture-link">
    <Thumbnail picture={picture}/>
    <div class="two-lines">
      <a href="/pictures/{picture.id}" class.row-link={fills_row}>{picture.details.title}</a>
      <small>children()</small>
    </div>
  </div>
}
