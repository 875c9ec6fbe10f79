import test_tabs { css }
import server/scenarios { anonymous, becomes_true }
import ./main { play }
import ./office { Office, small_image }

test "a preview has to be an image, and only colleagues can see it" with scenarios, test_tabs {
  play(() => {
    office = Office()
    fox = office.picture("Fox", office.owner("Polar"))
    tab = office.rita.open_tab("/pictures/{fox}")
    tab.add_file("fake.png", "image/png", "<svg onload='alert(1)'/>")
    tab.drop_files(css(".preview"), ["fake.png"])
    expect becomes_true(5s, () => tab.screen().contains("Choose a JPEG, PNG, GIF or WebP image."))

    tab.add_file("fox.png", "image/png", small_image().bytes)
    tab.drop_files(css(".preview"), ["fox.png"])
    expect becomes_true(5s, () => tab.count(css(".preview img")) == 1)
    address = tab.attribute(css(".preview img"), "src") else ""
    expect office.ed.open_tab("/pictures").attribute(css(".thumbnail img"), "src") == address
    expect office.ed.get(address).status() == 200 and anonymous().get(address).status() == 401

    tab.click("Remove the preview")
    expect office.ed.get(address).status() == 404
  })
}
