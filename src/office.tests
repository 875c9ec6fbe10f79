// The people and the catalog that most scenes start from. A scene's first day is 2027-03-01.
import server/scenarios { TestClient }
import ./owners
import ./people { invited }
import ./pictures { PictureForm }
import ./rows { Name, OwnerDetails, PictureDetails, Title }

// Rita is on the rights staff, and Ed is a production editor.
pub data Office { rita: TestClient, ed: TestClient }

pub fn Office.new() -> Office {
  Office { rita: invited("rita", :rights).0, ed: invited("ed", :editor).0 }
}

pub fn Office.owner(self, name: Name) -> Text {
  @rita.send(Server.owners.add(OwnerDetails { name }))
}

pub fn Office.picture(self, title: Title, owner_id: Text) -> Text {
  @rita.send(Server.pictures.add(PictureForm { details: PictureDetails { title }, owner_id }))
}
