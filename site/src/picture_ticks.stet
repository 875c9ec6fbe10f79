// Ticking some of an owner's pictures. A data table's own selection ends with each search, so the
// ticks are kept apart from it.
import extra/data_table
import ../../src/pictures { PictureCard }
import ../../src/requests { OwnerReport }
import ./picture_parts { Thumbnail }
import ./tables { ShortTable }

pub fn blocking_ids(report: OwnerReport) -> Set<Text> {
  Set.of(report.blockers.map(it => copy it.picture.id))
}

// A picture that has left the list, as by a sale, can't be unticked, so its tick doesn't count.
pub fn ticked_among(offered: [PictureCard], ticked: Set<Text>) -> List<Text> {
  offered.filter(it => ticked.has(it.id)).map(it => copy it.id)
}

// Draw this outside the form, so that Enter in its search doesn't save.
pub view PictureTicks(offered: List<PictureCard>, blocking: Set<Text>, edit ticked: Set<Text>) {
  live columns = [
    data_table.column("details.title", "Picture", sortable: false, cell_class: "wrap", also_shows: [
      "details.number",
    ]),
  ]
  live blocking_first = offered.sorted_by(it => not blocking.has(it.id))
  live table = data_table.table(@blocking_first, picture => picture.id, @columns)
  live count = offered.count(it => @ticked.has(it.id))

  fn tick(id: Str, is_ticked: Bool) {
    if is_ticked { @ticked.add(id) } else { _ = @ticked.swap_remove(id) }
  }

  fn tick_all_found(is_ticked: Bool) {
    for picture in @table.matching_rows() { tick(picture.id, is_ticked) }
  }

  <div class="stack ticks">
    <data_table.Search table={@table} label="Search their pictures"/>
    <div class="row">
      <button class="small" on.click={tick_all_found(true)}>"Tick all found"</button>
      <button class="small" on.click={tick_all_found(false)}>"Untick all found"</button>
      <span class="muted end" role="status">
        "{@count.with_commas()} of {offered.size.with_commas()} ticked"
      </span>
    </div>
    <ShortTable table={@table} label="Pictures to tick" empty="They have no pictures to add.">
      view cell(picture, _field) {
        <label class="picture-link">
          <input
            type="checkbox"
            aria-label={picture.details.title}
            checked={@ticked.has(picture.id)}
            on.change={tick(picture.id, checked)}
          />
          <Thumbnail picture={picture}/>
          <span class="two-lines">
            {picture.details.title}<small>{picture.details.number}</small>
          </span>
          if blocking.has(picture.id) { <span class="badge danger">"Blocking"</span> }
        </label>
      }
    </ShortTable>
  </div>
}
