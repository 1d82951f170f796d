// Says who did something. Anyone may type any name, so the number and the mark are drawn as no text
// can be.
import icons { Icon }
import ../../src/account { Byline }

pub view BylineView(by: Byline) {
  <span class="byline">
    <bdi>{by.name}</bdi>
    " "
    <span class="tags">
      <span class="badge account">"account {by.number}"</span>
      if by.role is not :scholar {
        " "
        <span class="badge primary mark"><Icon name={icons.shield_check}/>{by.role.name}</span>
      }
    </span>
  </span>
}

// For a place that only takes text. The name comes last, so it can't pass for what's before it.
pub fn in_words(by: Byline) -> Text {
  mark = if by.role is :scholar { "" } else { ", {by.role.name}" }
  "account {by.number}{mark}: {by.name}"
}
