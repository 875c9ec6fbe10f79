// The pictures that block a run, with how each of their licenses falls short.
import icons { Icon }
import locale
import ../../share/terms { Printing }
import ../../src/owners { OwnerCard }
import ../../src/verdicts { Blocker, OwnerToAsk, Shortfall }
import ./picture_parts { PictureLink }

pub view OwnerGroup(group: OwnerToAsk, printing: Printing) {
  <article class="panel owner-group">
    <header class="heading">
      <div class="row">
        <h3>"Ask "<a href="/owners/{group.owner.id}">{group.owner.details.name}</a></h3>
        <AskedBadge at={group.asked_at}/>
      </div>
      <Contact owner={group.owner}/>
    </header>
    <BlockerList blockers={group.blockers} printing={printing}/>
  </article>
}

pub view Contact(owner: OwnerCard) {
  <p class="row muted">
    if not owner.details.contact.is_blank() { <span>{owner.details.contact}</span> }
    if owner.details.email is some(address) { <a href="mailto:{address}">"{address}"</a> }
  </p>
}

pub view AskedBadge(at: Moment?) {
  if at is some(moment) {
    <span class="badge primary">"Asked on {locale.moment_date(moment)}"</span>
  } else {
    <span class="badge warning">"Not asked yet"</span>
  }
}

pub view BlockerList(blockers: [Blocker], printing: Printing) {
  <ul class="blockers">
    for blocker in blockers key blocker.picture.id {
      <li>
        <PictureLink picture={blocker.picture}>{blocker.picture.details.number}</PictureLink>
        <div class="shortfalls">
          if blocker.shortfalls.is_empty() { <Term is_met={false}>"No license"</Term> }
          for shortfall in blocker.shortfalls key shortfall.license.id {
            <ShortfallRow shortfall={shortfall} printing={printing}/>
          }
        </div>
      </li>
    }
  </ul>
}

// Each license has a row to itself, which shows at a glance that no one of them has every tick.
view ShortfallRow(shortfall: Shortfall, printing: Printing) {
  (gaps, terms) = (shortfall.gaps, shortfall.license.details.terms)

  <div class="shortfall">
    <div class="row">
      <span class="muted">{shortfall.license.details.reference}</span>
      if gaps.has(:withdrawn) { <Term is_met={false}>"Withdrawn"</Term> }
    </div>
    <Term is_met={not gaps.has(:country)}>
      if gaps.has(:country) { "Not " }
      {printing.country.label}
    </Term>
    if gaps.has(:not_started) {
      <Term is_met={false}>"From {locale.date(terms.first_day)}"</Term>
    } else {
      <Term is_met={not gaps.has(:ended)}>"Until {locale.date(terms.last_day)}"</Term>
    }
    <Term is_met={not gaps.has(:copies)}>"{shortfall.copies_left.with_commas()} left"</Term>
  </div>
}

view Term(is_met: Bool, children: view()) {
  <span class="term" class.unmet={not is_met}>
    <span role="img" aria-label={if is_met { "Covered:" } else { "Not covered:" }}>
      if is_met { <Icon name={icons.check}/> } else { <Icon name={icons.x}/> }
    </span>
    <span>children()</span>
  </span>
}
