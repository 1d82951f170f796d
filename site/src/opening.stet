// Shows a claim's two leaves as they would face each other in the open book.
import ../../share/link { Link }
import ../../share/names
import ../../share/terms { Side }
import ../../src/workbench { LeafLabel }
import ./desk { Desk }
import ./photo_views { PhotoView, photo_id }

pub view Opening(desk: Desk, link: Link) {
  live earlier = desk.leaf(link.earlier)
  live later = desk.leaf(link.later)

  if has_anything(@earlier, :verso) or has_anything(@later, :recto) {
    <div class="opening">
      <FacingPage leaf={@earlier} side={:verso}/>
      match link.distance {
        none => <p class="between">"Distance unknown"</p>
        some(1) => {}
        some(distance) => <p class="between">
          "{(distance - 1).with_noun("leaf", "leaves")} between"
        </p>
      }
      <FacingPage leaf={@later} side={:recto}/>
    </div>
  }
}

fn words(leaf: LeafLabel, side: Side) -> Text {
  if side is :recto { leaf.first_words } else { leaf.last_words }
}

fn has_anything(leaf: LeafLabel, side: Side) -> Bool {
  not words(leaf, side).is_blank() or photo_id(leaf, side) is not none
}

view FacingPage(leaf: LeafLabel, side: Side) {
  <figure class.verso={side is :verso}>
    <figcaption>
      if side is :verso {
        "The verso of {names.shown(leaf.name)} ends"
      } else {
        "The recto of {names.shown(leaf.name)} begins"
      }
    </figcaption>
    if words(leaf, side).is_blank() {
      <p class="unread">"Not transcribed"</p>
    } else {
      <p class="quoted">{words(leaf, side)}</p>
    }
    <PhotoView leaf={leaf} side={side}/>
  </figure>
}
