// The form for a new claim, which is tested against the accepted ones as it's typed.
import calls
import drafts
import editing { Draft }
import icons { Icon }
import router
import ../../share/link { Distance, LeafId, Link }
import ../../share/terms { EvidenceKind }
import ../../src/claims { Evidence, Source, Statement }
import ./desk { Desk }
import ./finding_view { FindingView }
import ./layout { Field, Shell, TextArea }
import ./leaf_picker { LeafChoice, LeafPicker }
import ./manuscript_header { BackToManuscript }
import ./opening { Opening }
import ../../src/workbench

type HowFar = known | somewhere

data Typed {
  earlier: LeafChoice?,
  later: LeafChoice?,
  how_far: HowFar = :known,
  distance: Distance = 1,
  kind: EvidenceKind = :text,
  evidence: Evidence,
  source: Source = "",
}

// A link can fill in the leaves and the distance.
view NewClaimScreen(
  id: Int,
  earlier: LeafId? = none,
  later: LeafId? = none,
  how_far: HowFar = :known,
  distance: Int = 1,
) at "/manuscripts/{id}/new-claim" in Shell {
  live bench = await Server.workbench.get(id)
  live desk = Desk(@bench)
  var draft = Draft<Typed>.blank().preset((edit new) => {
    new.earlier.set(earlier.map(leaf => "{leaf}"))
    new.later.set(later.map(leaf => "{leaf}"))
    new.how_far.set(how_far)
    new.distance.set(Distance.of(distance) else 1)
  })

  live link = link_in(@draft)
  live is_somewhere = is_order(@draft)

  fn swap() {
    (first, second) = (copy @draft.earlier, copy @draft.later)
    @draft.earlier = second
    @draft.later = first
  }

  <title>"Make a claim · {@bench.details.title}"</title>
  <BackToManuscript bench={@bench}/>
  <header><h1>"Make a claim"</h1></header>
  <div class="desk">
    <form
      edits={edit @draft}
      key={id}
      on.submit={
        claim_id = await propose(id, form)
        form.reset()
        router.push("/claims/{claim_id}")
      }
    >
      <LeafPicker label="Earlier leaf" desk={@desk} value={edit @draft.earlier}/>
      <LeafPicker label="Later leaf" desk={@desk} value={edit @draft.later}/>
      <fieldset>
        <legend>"The later leaf comes"</legend>
        <label>
          <input type="radio" value="known" checked={edit @draft.how_far}/>"At a known distance"
        </label>
        <label>
          // A distance that isn't valid would stop the form, though it no longer counts.
          <input
            type="radio"
            value="somewhere"
            checked={edit @draft.how_far}
            on.change={@draft.distance.set(@draft.distance.value() else 1)}
          />
          "Somewhere after"
        </label>
      </fieldset>
      <div class="distance">
        if not @is_somewhere {
          <Field
            label="How many leaves later"
            type="number"
            min="1"
            value={edit @draft.distance}
            required
          />
        }
        <button type="button" class="ghost" on.click={swap()}>
          <Icon name={icons.arrow_up_down}/>"Swap leaves"
        </button>
        <small class="muted">
          if @is_somewhere {
            "That's one or more leaves later, with no upper limit."
          } else {
            {between(@draft.distance.value() else 1)}
          }
        </small>
      </div>
      <label>
        "Kind of evidence"
        <select value={edit @draft.kind}>
          for kind in EvidenceKind.all { <option value={kind.name}>{kind.label}</option> }
        </select>
      </label>
      <TextArea label="Evidence" value={edit @draft.evidence} required/>
      <Field label="Source, if it's published" value={edit @draft.source}/>
      <drafts.Autosave name="new claim"/>
      <footer>
        <small class="muted">"It can be withdrawn, but not reworded."</small>
        <button class="primary">"Propose it"</button>
      </footer>
    </form>
    <Preview desk={@desk} link={@link}/>
  </div>
}

view Preview(desk: Desk, link: Link?) {
  <div class="stack preview">
    if link is some(tested) and can_be_tested(desk, tested) {
      <h2>{desk.sentence(tested)}</h2>
      <FindingView desk={desk} link={tested}/>
      <Opening desk={desk} link={tested}/>
    } else {
      <div class="empty">
        <p>
          "Choose two different leaves, and you'll see here how the claim stands against the accepted ones. Nothing is saved until you propose it."
        </p>
      </div>
    }
  </div>
}

// What the form says of two leaves, if those fields are filled in. Claims are numbered from 1, so
// this one goes by 0 until it's saved.
fn link_in(draft: Draft<Typed>) -> Link? {
  Link {
    id: 0,
    earlier: try draft.earlier.value()?.to_int(),
    later: try draft.later.value()?.to_int(),
    distance: if is_order(draft) { none } else { some(try draft.distance.value()) },
  }
}

fn is_order(draft: Draft<Typed>) -> Bool { draft.how_far.value() is some(:somewhere) }

fn can_be_tested(desk: Desk, link: Link) -> Bool {
  link.earlier != link.later and desk.is_listed(link.earlier) and desk.is_listed(link.later)
}

table between(distance: Int) -> Text {
  1    => "1 means directly after."
  2    => "That leaves room for 1 leaf between them."
  else => "That leaves room for {(distance - 1).with_commas()} leaves between them."
}

fn propose(manuscript_id: Int, typed: Typed) -> Int {
  Link { earlier, later, distance, .. } = link_in(Draft.of(typed)) else fail calls.invalid(
    "Choose a leaf.",
    field: if typed.earlier is none { "earlier" } else { "later" },
  )

  Typed { kind, evidence, source, .. } = typed
  statement = Statement { earlier, later, distance, kind, evidence, source }
  await Server.claims.propose(manuscript_id, statement)
}
