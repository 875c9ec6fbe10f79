// The dialogs that add a picture and edit one.
import editing { Draft }
import router
import text_search
import widgets/combobox { Option }
import ../../src/owners { OwnerCard }
import ../../src/pictures { PictureCard, PictureForm }
import ../../src/rows { PictureKind }
import ./forms { Field, FormButtons, FormDialog }
import ./wording

pub view NewPicture(owner: OwnerCard? = none, on.close) {
  var draft = Draft<PictureForm>.blank().preset((edit new) => new.owner_id.set(owner?.id))

  <FormDialog title="New picture" on.close={on.close()}>
    <form
      edits={edit @draft}
      key={1}
      on.submit={
        id = await Server.pictures.add(form)
        router.push("/pictures/{id}")
      }
    >
      <PictureFields picture={edit @draft} owner={owner.map(option_for)}/>
      <FormButtons submit="Add" on.cancel={on.close()}/>
    </form>
  </FormDialog>
}

pub view PictureEditor(picture: PictureCard, has_licenses: Bool, on.close) {
  var draft = Draft.of(PictureForm { details: picture.details, owner_id: picture.owner_id })

  <FormDialog title="About this picture" on.close={on.close()}>
    <form
      edits={edit @draft}
      key={picture.id}
      on.submit={
        await Server.pictures.update(picture.id, form)
        on.close()
      }
    >
      <PictureFields
        picture={edit @draft}
        owner={Option { value: picture.owner_id, label: picture.owner }}
        has_licenses={has_licenses}
      />
      <FormButtons submit="Save" on.cancel={on.close()}/>
    </form>
  </FormDialog>
}

fn option_for(owner: OwnerCard) -> Option { Option { value: owner.id, label: owner.details.name } }

view PictureFields(
  edit picture: Draft<PictureForm>,
  owner: Option? = none,
  has_licenses: Bool = false,
) {
  var search = ""
  live listed = Server.owners.cards()
  live options = @listed.map(all => {
    matching = all.filter(it => text_search.contains(it.details.name, @search))
    matching.map(option_for)
  })

  <Field label="Title" value={edit @picture.details.title} required autofocus/>
  <div class="labeled">
    <label for="owner">"Owner"</label>
    <combobox.SelectField
      id="owner"
      value={edit @picture.owner_id}
      options={@options}
      saved={owner}
      no_options="No such owner. Add them under Owners first."
      placeholder="Type to search"
      required
      on.search={@search = value}
    />
    // This doesn't wait for a change, since a typed name is only chosen as Save is pressed.
    if has_licenses {
      <small class="sale {if @picture.owner_id.value() == owner?.value { "muted" } else { "warning" }}">
        "A change of owner is a sale, so this picture's licenses still clear runs. Withdraw any that were bought from the wrong party."
      </small>
    }
  </div>
  <div class="fields">
    <label>
      "Kind"
      <select value={edit @picture.details.kind}>
        for kind in PictureKind.all { <option value={kind.name}>{wording.kind(kind)}</option> }
      </select>
    </label>
    <Field
      label="Owner's catalog number"
      value={edit @picture.details.number}
      placeholder="Optional"
    />
  </div>
  <Field
    label="Credit line"
    value={edit @picture.details.credit}
    placeholder="If blank, © and the owner's name"
  />
}
