// A finding in one line.
import ./finding { Finding }
import ./wording

pub type VerdictKind = acceptable | contradiction | unsettled

pub data Verdict { kind: VerdictKind, text: Text }

pub fn Verdict.of(finding: Finding) -> Verdict {
  claim (result.kind is :contradiction) == finding.is_contradiction()
  claim (result.kind is :acceptable) == finding.is_acceptable()

  named = wording.claim_numbers(finding.named_claims())
  match finding {
    :fits => Verdict { kind: :acceptable, text: "Fits the accepted claims" }
    :follows(_) => Verdict { kind: :acceptable, text: "Already follows from {named}" }
    :contradicts(_, _) => Verdict { kind: :contradiction, text: "Contradicts {named}" }
    :too_tangled => Verdict { kind: :unsettled, text: "Too tangled to test" }
  }
}
