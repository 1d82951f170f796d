// The remarks under a claim, and the form to add one.
import avatar { Avatar }
import widgets/dialog
import widgets/relative_time { RelativeTime }
import ../../share/link { ClaimId }
import ../../src/remarks { Remark }
import ./byline_view { BylineView, in_words }

pub view Discussion(claim_id: ClaimId, remarks: [Remark]) {
  <div class="discussion">
    <h2>"Discussion"</h2>
    for remark in remarks { <RemarkView claim_id={claim_id} remark={remark}/> }
    <form
      key={claim_id}
      on.submit={
        await Server.remarks.add(claim_id, form)
        form.reset()
      }
    >
      <textarea
        name="text"
        rows="2"
        aria-label="Your remark"
        placeholder="Add more evidence, or an objection"
        required
      ></textarea>
      <div class="row"><button>"Add remark"</button></div>
    </form>
  </div>
}

view RemarkView(claim_id: ClaimId, remark: Remark) {
  <article>
    <Avatar name={remark.author.name}/>
    <div>
      <b><BylineView by={remark.author}/></b>
      <small class="muted"><RelativeTime at={remark.at} is_past={true}/></small>
      <p class="prose">{remark.text}</p>
    </div>
    if remark.may_remove {
      <button
        class="ghost small"
        aria-label="Remove the remark by {in_words(remark.author)}"
        on.click={
          if await dialog.confirm(
            "Remove this remark?",
            accept: "Remove it",
            is_destructive: true,
          ) {
            await Server.remarks.remove(claim_id, remark.id)
          }
        }
      >
        "Remove"
      </button>
    }
  </article>
}
