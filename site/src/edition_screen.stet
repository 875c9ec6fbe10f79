// One edition.
import calls
import icons { Icon }
import router
import time { Date }
import widgets/tabs
import ../../share/countries { Country }
import ../../share/terms { Copies, Printing }
import ../../src/account
import ../../src/editions { EditionCard }
import ../../src/runs
import ./buttons { DeleteButton, EditButton, confirm_delete }
import ./edition_check { EditionCheck }
import ./edition_forms { EditionEditor, NewEdition }
import ./edition_pictures { EditionPictures }
import ./layout { Shell }
import ./run_table { RunTable }
import ./wording

type Tab = check | pictures | runs

// The run that's being checked is in the address, so that a link to the answer can be passed on.
view EditionScreen(
  id: Text,
  edit tab: Tab = :check,
  edit country: Country? = none,
  edit date: Date? = none,
  edit copies: Copies? = none,
) at "/editions/{id}" in Shell {
  live me = await Server.account.me()
  live edition = await Server.editions.one(id)
  live chosen = await Server.editions.pictures_of(id)
  live listed = await Server.runs.of_edition(id)
  live may_edit = @me.may.has(:manage_printing)

  fn tried() -> Printing? {
    Printing { country: try @country, date: try @date, copies: try @copies }
  }

  <title>{wording.edition(@edition)}</title>
  <header>
    <hgroup>
      <h1>{@edition.details.title}</h1>
      <p>
        {@edition.details.name}
        if not @edition.details.isbn.is_blank() { " · ISBN {@edition.details.isbn}" }
      </p>
    </hgroup>
    if @may_edit { <EditionButtons edition={@edition}/> }
  </header>
  <tabs.Tabs
    id="edition"
    aria-label="Parts of this edition"
    items={Tab.all}
    selected={@tab}
    on.select={@tab = value}
  >
    view label(item) {
      match item {
        :check => "Check a run"
        :pictures => "Pictures ({@chosen.size})"
        :runs => "Runs ({@listed.size})"
      }
    }
  </tabs.Tabs>
  <tabs.Panel id="edition" class="stack report">
    match @tab {
      :check => <EditionCheck
        edition_id={id}
        tried={tried()}
        may_propose={@may_edit}
        on.check={
          @country = value.country
          @date = value.date
          @copies = value.copies
        }
      />
      :pictures => <EditionPictures edition_id={id} chosen={@chosen} may_edit={@may_edit}/>
      :runs => <RunTable listed={@listed} order="-date" empty="No runs have been proposed yet."/>
    }
  </tabs.Panel>
}

view EditionButtons(edition: EditionCard) {
  live decision = calls.deciding_on(edition)
  var is_editing = false
  var is_copying = false

  <div class="row tools">
    <button class="ghost" on.click={@is_copying = true}>
      <Icon name={icons.copy_plus}/>"Start a new edition from this one"
    </button>
    <EditButton label="Edit edition" on.click={@is_editing = true}/>
    <DeleteButton
      label="Delete edition"
      on.click={
        if await confirm_delete(wording.edition(edition)) {
          await Server.editions.delete(@decision.seen)
          router.replace("/editions")
        }
      }
    />
  </div>
  if @is_editing {
    <EditionEditor edition={edition} on.close={@is_editing = false}/>
  }
  if @is_copying {
    <NewEdition based_on={edition} on.close={@is_copying = false}/>
  }
}
