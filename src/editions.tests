import tasks
import test_tabs { css }
import server/scenarios
import ./main { play }
import ./office { Office, invited }
import ./rows { Title }

with scenarios

test "an editor chooses an edition's pictures, and starts the next one from them" with test_tabs {
  play(() => {
    office = Office()
    polar = office.owner("Polar")
    for title in ["Walrus", "Fox", "Owl"] { _ = office.picture(Title.of(title) else never, polar) }
    tab = office.ed.open_tab("/editions")
    tab.click("Add an edition")
    tab.type("Title", "Biology")
    tab.type("Edition", "1st edition")
    tab.click("Add")
    tab.click("Choose pictures")
    tab.click("Add Walrus")
    tab.type(css("dialog input[type=search]"), "fox")
    tab.click("Add Fox")
    expect tab.is_visible("This edition has 2 pictures.")
    tab.click("Done")
    expect tab.texts(css(".picture-link a")) == ["Fox", "Walrus"]

    first = tab.address()
    tab.click("Start a new edition from this one")
    tab.type("Edition", "2nd edition")
    tab.click("Add")
    tab.click("Remove Fox")
    expect tab.is_visible("2nd edition") and tab.texts(css(".picture-link a")) == ["Walrus"]
    expect office.rita.open_tab(first).texts(css(".picture-link a")) == ["Fox", "Walrus"]
    tab.click("Undo")
    expect tab.texts(css(".picture-link a")) == ["Fox", "Walrus"]

    tab.click("Delete edition")
    tab.click("Delete")
    expect tab.address() == "/editions"
    expect tab.texts(css("tbody td")) == ["Biology 1st edition", "", "2"]
  })
}

test "two editors who choose pictures at once lose none, and get none twice" {
  play(() => {
    office = Office()
    (polar, book) = (office.owner("Polar"), office.edition("Biology", []))
    (fox, owl, seal) =
      (office.picture("Fox", polar), office.picture("Owl", polar), office.picture("Seal", polar))
    editors = [copy office.ed, invited("eve", :editor).0]
    choices: List<List<Text>> = [[copy fox, copy owl, fox], [owl, seal]]
    _ = tasks.map_index(
      2,
      i => editors[i].post_call(Server.editions.add_pictures(book, choices[i])),
    )
    chosen = office.ed.send(Server.editions.pictures_of(book))
    expect chosen.map(picture => "{picture.details.title}") == ["Fox", "Owl", "Seal"]
  })
}

test "an edition's pictures are always on file" {
  play(() => {
    office = Office()
    fox = office.picture("Fox", office.owner("Polar"))
    book = office.edition("Biology", [copy fox])
    deleting = Server.pictures.delete(Seen.of(office.rita.send(Server.pictures.one(fox))))
    expect office.rita.send(deleting) fails e and e.message.contains("An edition uses this picture")
    expect office.add_to_edition(book, ["gone"]) fails e
      and e.message == "One of those pictures has been deleted."
  })
}
