// What the first screen shows until someone proposes a run.

pub view FirstSteps() {
  <div class="stack">
    <h2>"From a picture to a print run"</h2>
    <ol class="first-steps">
      <Step title="List owners and their pictures" href="/owners">
        "Rights staff add each owner, and then the pictures that they hold."
      </Step>
      <Step title="Enter the licenses" href="/pictures">
        "Each one gives a picture its countries, its dates and a limit on copies."
      </Step>
      <Step title="Choose an edition's pictures" href="/editions">
        "Production editors pick them from the catalog."
      </Step>
      <Step title="Check and propose a run" href="/editions">
        "It's cleared for recording, or you see which owners to ask."
      </Step>
    </ol>
  </div>
}

view Step(title: Str, href: Href, children: view()) {
  <li class="card"><a href={href}>{title}</a><p class="muted">children()</p></li>
}
