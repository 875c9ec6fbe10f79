// How a license's status and its copies are shown.
import extra/data_table { FilterOption }
import ../../src/licenses { Standing, Status }
import ./wording

table tone(status: Status) -> Literal {
  :in_force                    => "success"
  :running_low or :ending_soon => "warning"
  :not_started                 => "primary"
  else                         => "danger"
}

pub fn status_options() -> List<FilterOption> {
  Status.all.map(status => FilterOption { value: status.name, label: wording.status(status) })
}

pub view StatusBadge(status: Status) {
  <span class="badge {tone(status)}">{wording.status(status)}</span>
}

pub view TwinBadge() { <span class="badge warning">"Entered twice?"</span> }

pub view AgreementLink(id: Str) {
  <a class="agreement-link" href="/agreements/{id}">"In an agreement"</a>
}

pub fn copies_left(standing: Standing) -> Int {
  standing.license.details.terms.copy_limit - standing.copies_used
}

pub view CopiesMeter(left: Int, limit: Int) {
  <div class="copies">
    <span><b>{left.with_commas()}</b>" of {limit.with_commas()} left"</span>
    <div class="meter" aria-hidden="true">
      <div style.width="{left * 100 / limit}%"></div>
    </div>
  </div>
}
