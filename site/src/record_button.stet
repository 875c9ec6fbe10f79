// The button that records a cleared run.
import calls { Seen }
import icons { Icon }
import ../../share/refusals
import ../../src/ledger { Order }
import ../../src/run_reports
import ../../src/verdicts { Covered, Verdict }

fn licenses_by_picture(covered: [Covered]) -> Map<Text, Text> {
  Map.of(covered, it => (copy it.picture.id, copy it.license.id))
}

// The screen follows colleagues' changes, so a license can be swapped while the editor looks away.
// That stops their next press. `calls.deciding_on` would too, but can't say which picture it was.
pub view RecordButton(seen: Seen<Order>, verdict: Verdict) {
  // The first license that was shown for each picture, since they were last told to look.
  var noticed = Map<Text, Text>()

  task notice_new_pictures {
    restart on verdict.covered

    for it in verdict.covered {
      if not @noticed.has(it.picture.id) { @noticed[it.picture.id] = it.license.id }
    }
  }

  // A refusal arrives before the verdict that explains it, which mustn't stop a second press too.
  action notice_new_verdict() {
    restart if running

    report = await Server.run_reports.one(seen.value.run.id)
    if report.finding is :proposal(newer) { @noticed = licenses_by_picture(newer.covered) }
  }

  fn record() {
    covered = verdict.covered
    if covered.first_where(it => @noticed.get(it.picture.id) != it.license.id) is some(swapped) {
      @noticed = licenses_by_picture(covered)
      fail calls.invalid(refusals.license_swapped(swapped.picture.details.title))
    }

    await Server.ledger.record(seen, covered.map(it => copy it.license.id)) catch refusal {
      if refusal.kind is :invalid { notice_new_verdict() }
      fail refusal
    }
  }

  if verdict.outcome == :cleared {
    <button class="primary" on.click={await record()}>
      <Icon name={icons.stamp}/>"Record this run"
    </button>
  }
}
