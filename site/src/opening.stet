// Shows a claim's two leaves as they would face each other in the open book.
import ../../share/link { Link }
import ./desk { Desk }

pub view Opening(desk: Desk, link: Link) {
  live earlier = desk.leaf(link.earlier)
  live later = desk.leaf(link.later)

  if not (@earlier.last_words + @later.first_words).is_blank() {
    <div class="opening">
      <Side caption="{@earlier.name}, verso, ends" words={@earlier.last_words} class="verso"/>
      if link.distance > 1 {
        <p class="between">"{(link.distance - 1).with_noun("leaf", "leaves")} between"</p>
      }
      <Side caption="{@later.name}, recto, begins" words={@later.first_words}/>
    </div>
  }
}

view Side(caption: Str, words: Str, ...figure) {
  <figure ...>
    <figcaption>{caption}</figcaption>
    if words.is_blank() {
      <p class="unread">"Not transcribed"</p>
    } else {
      <p class="quoted">{words}</p>
    }
  </figure>
}
