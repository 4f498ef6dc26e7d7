// The small pieces that name a thing the same way on every screen.
import icons { Icon }
import locale
import ../../src/account { Signed }
import ../../src/parts { ListedPart }
import ../../src/records { Kind, RobotId, SwapId, TestId }
import ../../src/run_reports { RunStatus }
import ./part_addresses { part_href }
import ./text_direction { Isolated }

pub view KindIcon(kind: Kind) {
  match kind {
    :motor => <Icon name={icons.fan} class="muted"/>
    :cable => <Icon name={icons.cable} class="muted"/>
    :board => <Icon name={icons.cpu} class="muted"/>
    :sensor => <Icon name={icons.gauge} class="muted"/>
    :mechanism => <Icon name={icons.cog} class="muted"/>
  }
}

pub view RetiredBadge() {
  " "
  <span class="badge">"Retired"</span>
}

pub view Chips(names: [Text]) {
  <ul class="chips">
    for name in names { <li class="badge">{name}</li> }
  </ul>
}

pub view Procedure(text: Str) {
  if text.is_blank() {
    <p class="muted">"The lead hasn't written a procedure."</p>
  } else {
    <p class="written">{text}</p>
  }
}

pub view Serial(serial: Text?) {
  if serial is some(text) {
    <a class="serial" href={part_href(text)}>{text}</a>
  } else {
    <em class="muted">"empty"</em>
  }
}

pub fn whereabouts(part: ListedPart) -> Text {
  if part.location is some(location) { return "{location.position} on {location.robot}" }
  if part.details.is_retired { "Retired" } else { "On the shelf" }
}

pub view SwapLink(id: SwapId) { <a href="/swaps/{id}">"swap {id}"</a> }

pub view RevisionLink(test: TestId, number: Int) {
  <a href="/tests/{test}#revision-{number}">"revision {number}"</a>
}

pub view Byline(by: Signed) {
  <small class="muted"><Isolated name={by.name}/> " · {locale.date_time(by.at)}"</small>
}

pub view CorrectedNotes(words: Str) {
  if words.is_blank() {
    <p><em class="muted">"No notes"</em></p>
  } else {
    <p class="written">{words}</p>
  }
}

pub view CorrectedMark(at: Moment) {
  <p class="corrected">
    <span class="badge"><Icon name={icons.pencil}/>"Corrected"</span>
    " "
    <small class="muted">{locale.date_time(at)}</small>
  </p>
}

// Each status has a shape as well as a color, for those who can't tell the colors apart.
pub view StatusBadge(status: RunStatus) {
  match status {
    :stands => <span class="badge success"><Icon name={icons.check}/>{status.label}</span>
    :out_of_date => <span class="badge warning"><Icon name={icons.rotate_cw}/>{status.label}</span>
    :failed => <span class="badge danger"><Icon name={icons.x}/>{status.label}</span>
    :under_way => <span class="badge primary"><Icon name={icons.timer}/>{status.label}</span>
    :interrupted => <span class="badge warning"><Icon name={icons.unplug}/>{status.label}</span>
    :abandoned | :superseded | :withdrawn => <span class="badge">{status.label}</span>
  }
}

pub view PlanLink(robot: RobotId? = none) {
  live href: Href = if robot is some(id) { "/plan?robot={id}" } else { "/plan" }

  <a class="button primary" href={@href}><Icon name={icons.arrow_left_right}/>"Plan a swap"</a>
}

pub view SignOffBadge(is_current: Bool) {
  if is_current {
    <span class="badge success"><Icon name={icons.badge_check}/>"Current"</span>
  } else {
    <span class="badge danger"><Icon name={icons.badge_x}/>"Lapsed"</span>
  }
}

pub view RenamedSigner(name: Str) { <span>"The signer is now called {name}"</span> }

// For a prototype that has a current sign-off.
pub view SignedOffMark() {
  <span class="badge success signed-off"><Icon name={icons.badge_check}/>"Signed off"</span>
}
