// What has happened to a leaf since a claim was made about it.
import locale
import ../../share/names
import ../../src/revisions { Change, Entry }
import ./byline_view { BylineView }

pub view EntryText(entry: Entry) {
  <p><b>{heading(entry.change)}</b>" by "<BylineView by={entry.by}/></p>
  <small class="muted">{locale.date_time(entry.at)}</small>
  if entry.change is :reworded(field, was, now) {
    <Wording label="from" text={if field is :short_name { names.shown(was) } else { was }}/>
    <Wording label="to" text={if field is :short_name { names.shown(now) } else { now }}/>
  }
}

table heading(change: Change) -> Text {
  :reworded(field, _, _) => "{field.label} changed"
  :photo_added(side)     => "Photograph of the {side.name} added"
  :photo_removed(side)   => "Photograph of the {side.name} removed"
  :leaf_removed          => "Leaf removed"
}

view Wording(label: Str, text: Str) {
  <p class="wording">
    <span class="muted">"{label} "</span>
    if text.is_blank() {
      <span class="muted">"nothing"</span>
    } else {
      <span class="prose quoted">{text}</span>
    }
  </p>
}
