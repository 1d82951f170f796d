// A finding in one line.
import ./accepted { Accepted }
import ./effort { Allowance, limit }
import ./finding { Finding }
import ./link { Link }
import ./trial { Trial }
import ./wording

pub type VerdictKind = acceptable | contradiction | unsettled

pub data Verdict { kind: VerdictKind, text: Text }

pub fn Verdict.of(finding: Finding) -> Verdict {
  claim (result.kind is :contradiction) == finding.is_contradiction()
  claim (result.kind is :acceptable) == finding.is_acceptable()

  named = wording.claim_numbers(finding.named_claims())
  match finding {
    :fits => Verdict { kind: :acceptable, text: "Fits the accepted claims" }
    :follows(_) => Verdict { kind: :acceptable, text: "Already follows from {named}" }
    :contradicts(_, _) => Verdict { kind: :contradiction, text: "Contradicts {named}" }
    :too_tangled => Verdict { kind: :unsettled, text: "Too tangled to test" }
  }
}

// The verdict on one claim of a list, which shares an allowance with the rest.
pub fn Verdict.within(accepted: Accepted, link: Link, edit allowance: Allowance) -> Verdict {
  var effort = allowance.lend()
  is_in_full = effort.left == limit
  finding = Trial.within(accepted, link, edit effort).finding
  allowance.take_back(effort)
  if finding is :too_tangled and not is_in_full {
    return Verdict { kind: :unsettled, text: "Open it to test it" }
  }

  Verdict.of(finding)
}
