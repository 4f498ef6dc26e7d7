// The small pieces that name a thing the same way on every screen.
import icons { Icon }
import ../../src/records { Kind }

pub view KindIcon(kind: Kind) {
  match kind {
    :motor => <Icon name={icons.fan} class="muted"/>
    :cable => <Icon name={icons.cable} class="muted"/>
    :board => <Icon name={icons.cpu} class="muted"/>
    :sensor => <Icon name={icons.gauge} class="muted"/>
    :mechanism => <Icon name={icons.cog} class="muted"/>
  }
}

pub view RetiredBadge() {
  " "
  <span class="badge">"Retired"</span>
}

pub view Chips(names: [Text]) {
  <ul class="chips">
    for name in names { <li class="badge">{name}</li> }
  </ul>
}

pub view Procedure(text: Str) {
  if text.is_blank() {
    <p class="muted">"The lead hasn't written a procedure."</p>
  } else {
    <p class="written">{text}</p>
  }
}
