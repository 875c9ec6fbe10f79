import test_tabs { css }
import server/scenarios
import ./main { play }
import ./office { Office }

with scenarios

test "rights staff list a picture, move it to another owner, and delete it" with test_tabs {
  play(() => {
    office = Office()
    _ = (office.owner("Polar Archive"), office.owner("City Museum"))
    tab = office.rita.open_tab("/pictures")
    tab.click("Add a picture")
    tab.type("Title", "Arctic fox")
    tab.type("Owner", "pol")
    tab.click("Polar Archive")
    tab.click("Add")
    expect tab.texts(css("main hgroup > *")) == ["Arctic fox", "Photograph owned by Polar Archive"]

    tab.click("Edit picture")
    tab.type("Owner", "City Museum")
    tab.type("Credit line", "Photo: A. Berg")
    tab.click("Save")
    expect tab.is_visible("Photo: A. Berg")
    expect tab.is_visible("Photograph owned by City Museum")

    tab.click("Delete picture")
    tab.click("Delete")
    expect tab.is_visible("No pictures are listed yet.")
  })
}

test "an editor sees the pictures, and is offered no way to change them" with test_tabs {
  play(() => {
    office = Office()
    _ = office.picture("Arctic fox", office.owner("Polar Archive"))
    tab = office.ed.open_tab("/pictures")
    expect not tab.is_visible("Add a picture")
    tab.click("Arctic fox")
    expect tab.count(css("main header button")) == 0
  })
}

test "a picture always has an owner" {
  play(() => {
    office = Office()
    _ = office.picture("Arctic fox", office.owner("Polar Archive"))
    polar = copy office.rita.send(Server.owners.cards())[0]
    expect office.rita.send(Server.owners.delete(Seen.of(polar))) fails e
      and e.message == "This owner still has pictures. Move or delete those first."
    expect office.picture("Stray", "nobody") fails e
      and e.message == "Choose an owner from the list."
  })
}
