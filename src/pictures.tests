import test_tabs { css }
import server/scenarios
import ./main { play }
import ./office { Office, for_2027 }

with scenarios

test "rights staff list a picture, move it to another owner, and delete it" with test_tabs {
  play(() => {
    office = Office()
    _ = (office.owner("Polar Archive"), office.owner("City Museum"))
    tab = office.rita.open_tab("/pictures")
    tab.click("Add a picture")
    tab.type("Title", "Arctic fox")
    tab.type("Owner", "pol")
    tab.click("Polar Archive")
    tab.click("Add")
    expect tab.texts(css("main hgroup > *")) == ["Arctic fox", "Photograph owned by Polar Archive"]

    tab.click("Edit picture")
    tab.type("Owner", "City Museum")
    tab.type("Credit line", "Photo: A. Berg")
    tab.click("Save")
    expect tab.is_visible("Photo: A. Berg")
    expect tab.is_visible("Photograph owned by City Museum")

    tab.click("Delete picture")
    tab.click("Delete")
    expect tab.is_visible("No pictures are listed yet.")
  })
}

test "the form says what a change of owner does to a picture's licenses, if it has any"
    with test_tabs {
  play(() => {
    office = Office()
    volcano = office.picture("Volcano", office.owner("North Light"))
    _ = office.owner("Harbor")
    tab = office.rita.open_tab("/pictures/{volcano}")
    tab.click("Edit picture")
    expect tab.count(css(".sale")) == 0
    tab.click("Cancel")

    _ = office.license(volcano, "NL-7", for_2027(1_000))
    tab.reload()
    tab.click("Edit picture")
    expect tab.count(css(".sale.muted")) == 1
    tab.type("Owner", "Har")
    tab.click("Harbor")
    expect tab.texts(css(".sale.warning")) == [
      "A change of owner is a sale, so this picture's licenses still clear runs. "
        + "Withdraw any that were bought from the wrong party.",
    ]

    tab.click("Save")
    expect tab.is_visible("Photograph owned by Harbor") and tab.is_visible("In force")
  })
}

test "an editor sees the pictures, and is offered no way to change them" with test_tabs {
  play(() => {
    office = Office()
    _ = office.picture("Arctic fox", office.owner("Polar Archive"))
    tab = office.ed.open_tab("/pictures")
    expect not tab.is_visible("Add a picture")
    tab.click("Arctic fox")
    expect tab.count(css("main header button")) == 0
  })
}

test "a picture always has an owner" {
  play(() => {
    office = Office()
    _ = office.picture("Arctic fox", office.owner("Polar Archive"))
    polar = copy office.rita.send(Server.owners.cards())[0]
    expect office.rita.send(Server.owners.delete(Seen.of(polar))) fails e
      and e.message == "This owner still has pictures. Move or delete those first."
    expect office.picture("Stray", "nobody") fails e
      and e.message == "Choose an owner from the list."
  })
}
