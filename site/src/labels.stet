// The small pieces that name a thing the same way on every screen.
import icons { Icon }
import ../../src/records { Kind }

pub view KindIcon(kind: Kind) {
  match kind {
    :motor => <Icon name={icons.fan} class="muted"/>
    :cable => <Icon name={icons.cable} class="muted"/>
    :board => <Icon name={icons.cpu} class="muted"/>
    :sensor => <Icon name={icons.gauge} class="muted"/>
    :mechanism => <Icon name={icons.cog} class="muted"/>
  }
}

pub view RetiredBadge() {
  " "
  <span class="badge">"Retired"</span>
}
