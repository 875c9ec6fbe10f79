// The dialogs that add an owner and edit one.
import editing { Draft }
import router
import ../../src/owners { OwnerCard }
import ../../src/rows { OwnerDetails }
import ./forms { Field, FormButtons, FormDialog }

pub view NewOwner(on.close) {
  var draft = Draft<OwnerDetails>.blank()

  <FormDialog title="New owner" on.close={on.close()}>
    <form
      edits={edit @draft}
      key={1}
      on.submit={
        id = await Server.owners.add(form)
        router.push("/owners/{id}")
      }
    >
      <OwnerFields owner={edit @draft}/>
      <FormButtons submit="Add" on.cancel={on.close()}/>
    </form>
  </FormDialog>
}

pub view OwnerEditor(owner: OwnerCard, on.close) {
  var draft = Draft.of(owner.details)

  <FormDialog title="About this owner" on.close={on.close()}>
    <form
      edits={edit @draft}
      key={owner.id}
      on.submit={
        await Server.owners.update(owner.id, form)
        on.close()
      }
    >
      <OwnerFields owner={edit @draft}/>
      <FormButtons submit="Save" on.cancel={on.close()}/>
    </form>
  </FormDialog>
}

view OwnerFields(edit owner: Draft<OwnerDetails>) {
  <Field
    label="Name"
    value={edit @owner.name}
    placeholder="An agency, a museum or a person"
    required
    autofocus
  />
  <div class="fields">
    <Field label="Who to ask" value={edit @owner.contact} placeholder="Optional"/>
    <Field label="Email" type="email" value={edit @owner.email} placeholder="Optional"/>
  </div>
}
