// The dialogs that add an edition and edit one.
import editing { Draft }
import router
import ../../src/editions { EditionCard }
import ../../src/rows { EditionDetails }
import ./forms { Field, FormButtons, FormDialog }
import ./wording

pub view NewEdition(based_on: EditionCard? = none, on.close) {
  var draft = Draft<EditionDetails>.blank().preset((edit new) => {
    if based_on is some(earlier) { new.title.set(earlier.details.title) }
  })

  <FormDialog title="New edition" on.close={on.close()}>
    <form
      edits={edit @draft}
      key={1}
      on.submit={
        id = await Server.editions.add(based_on?.id, form)
        router.push("/editions/{id}?tab=pictures")
      }
    >
      <EditionFields edition={edit @draft}/>
      if based_on is some(earlier) {
        <p class="muted">"It will start with the pictures of {wording.edition(earlier)}."</p>
      }
      <FormButtons submit="Add" on.cancel={on.close()}/>
    </form>
  </FormDialog>
}

pub view EditionEditor(edition: EditionCard, on.close) {
  var draft = Draft.of(edition.details)

  <FormDialog title="About this edition" on.close={on.close()}>
    <form
      edits={edit @draft}
      key={edition.id}
      on.submit={
        await Server.editions.update(edition.id, form)
        on.close()
      }
    >
      <EditionFields edition={edit @draft}/>
      <FormButtons submit="Save" on.cancel={on.close()}/>
    </form>
  </FormDialog>
}

view EditionFields(edit edition: Draft<EditionDetails>) {
  <Field label="Title" value={edit @edition.title} required autofocus/>
  <div class="fields">
    <Field label="Edition" value={edit @edition.name} placeholder="Such as 3rd edition" required/>
    <Field label="ISBN" value={edit @edition.isbn} placeholder="Optional"/>
  </div>
}
