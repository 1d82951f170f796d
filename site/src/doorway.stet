// The frame for the screens that a visitor can reach.

// Each is a position in the little run above the name, and is true if its leaf survives.
const emblem = [true, true, false, true, true]

pub view Doorway(children: view()) {
  <main class="flow narrow">
    <div class="masthead">
      <div class="emblem" aria-hidden="true">
        for i, survives in emblem key i { <i class.parchment={survives}></i> }
      </div>
      <p class="wordmark">"Disiecta"</p>
      <p class="muted">"A workbench for putting scattered manuscript leaves back in order"</p>
    </div>
    children()
  </main>
}
