// Where an editor accepts, rejects or retires a claim.
import ../../share/link { ClaimId, Link }
import ../../share/retiring { in_the_way }
import ../../share/trial { Trial }
import ../../share/wording
import ../../src/rulings { Reason }
import ./desk { Desk }
import ./finding_view { FindingView }
import ./form_dialog { FormDialog }
import ./layout { TextArea }

type Choice = accept | reject

pub view RulingForm(desk: Desk, link: Link) {
  var ticked = List<ClaimId>()
  live named = Trial.of(desk.accepted, link).finding.objections()

  // Another editor may have retired some of these meanwhile, or cleared the way without them.
  live retiring = in_the_way(desk.accepted, link, @ticked)
  live cleared = desk.without(@retiring)
  live finding = Trial.of(@cleared.accepted, link).finding
  live remaining = @finding.objections()

  // Retiring one claim can bring to light others that say the same.
  live candidates = Set.of(@named + @retiring + @remaining).keys().sorted()

  action decide(choice: Choice, reason: Reason) {
    skip if running

    match choice {
      :accept => await Server.rulings.accept(link.id, @retiring, reason)
      :reject => await Server.rulings.reject(link.id, reason)
    }
  }

  <form class="ruling" key={link.id} on.submit={decide(form)}>
    <h2>"Your decision"</h2>
    if not @candidates.is_empty() {
      <fieldset>
        <legend>"To accept it, choose which older claims to retire"</legend>
        for id in @candidates {
          <label>
            <input
              type="checkbox"
              checked={@retiring.has(id)}
              on.change={
                @ticked = if checked { @retiring + [id] } else { @retiring.filter(it => it != id) }
              }
            />
            "Retire #{id}: {desk.sentence(desk.line(id).link)}"
          </label>
        }
      </fieldset>
    }
    if not @retiring.is_empty() {
      <p class="muted">"Without {wording.claim_numbers(@retiring)}, this is how it would stand:"</p>
      <FindingView desk={@cleared} link={link}/>
    }
    <TextArea label="Reason" name="reason" placeholder="Needed if you reject or retire a claim"/>
    <div class="row">
      <button class="primary" name="choice" value="accept" disabled={not @finding.is_acceptable()}>
        if @retiring.is_empty() {
          "Accept"
        } else {
          "Accept, and retire {wording.claim_numbers(@retiring)}"
        }
      </button>
      <button name="choice" value="reject">"Reject"</button>
    </div>
  </form>
}

pub view RetireButton(id: ClaimId) {
  var is_asking = false

  <button on.click={@is_asking = true}>"Retire"</button>
  if @is_asking {
    <FormDialog form_id="retirement" aria-label="Retire claim #{id}" on.close={@is_asking = false}>
      <form id="retirement" on.submit={await Server.rulings.retire(id, form)}>
        <h2>"Retire claim #{id}?"</h2>
        <p>"It will stay on the record, but will no longer shape the runs."</p>
        <TextArea label="Reason" name="reason" autofocus/>
        <footer>
          <button type="button" on.click={@is_asking = false}>"Cancel"</button>
          <button class="danger">"Retire it"</button>
        </footer>
      </form>
    </FormDialog>
  }
}
