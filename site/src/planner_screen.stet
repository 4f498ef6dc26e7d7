// Where someone plans a swap, sees what it would cost, and records it.
import text_search
import widgets/combobox { Combobox }
import widgets/tabs
import ../../src/account
import ../../src/builds { Build, Slot }
import ../../src/parts { ListedPart }
import ../../src/records { RobotId }
import ./labels { KindIcon, RetiredBadge, whereabouts }
import ./layout { Shell }
import ./plan { Plan }
import ./preview_panel { PreviewPanel }

// The plan is kept in the address, so it lasts through a reload and can be sent to a colleague.
view PlannerScreen(edit robot: RobotId? = none, edit steps: List<Text> = []) at "/plan" in Shell {
  live me = await Server.account.me()
  live all_builds = await Server.builds.list()
  live all_parts = await Server.parts.list()
  live ordered = @all_builds.sorted_by(build => build.robot.is_retired)
  live chosen = @ordered.first_where(build => build.id == @robot) else @ordered.first()
  live planned = Plan.read(@steps)

  <title>"Plan a swap"</title>
  <header>
    <hgroup>
      <h1>"Plan a swap"</h1>
      <p>"Say what would go in or come out, and see which tests you'd have to repeat."</p>
    </hgroup>
    if not @planned.steps.is_empty() {
      <button class="ghost" on.click={@steps = []}>"Start over"</button>
    }
  </header>
  if @chosen is some(build) and not build.slots.is_empty() {
    <div class="planner">
      <div>
        <RobotTabs
          all_builds={@ordered}
          selected={build.id}
          planned={@planned}
          on.select={@robot = value}
        />
        <tabs.Panel id="robots">
          <ul class="list plan-rows">
            for slot in build.slots key "{build.id} {slot.position}" {
              <SlotRow
                robot={build.id}
                is_retired={build.robot.is_retired}
                slot={slot}
                all_parts={@all_parts}
                steps={edit @steps}
              />
            }
          </ul>
        </tabs.Panel>
      </div>
      <PreviewPanel steps={edit @steps} may_record={@me.may_record}/>
    </div>
  } else {
    <p class="empty">"The lead hasn't listed the prototypes and their positions yet."</p>
  }
}

view RobotTabs(all_builds: [Build], selected: RobotId, planned: Plan, on.select: RobotId) {
  live ids = all_builds.map(build => build.id)

  <tabs.Tabs
    id="robots"
    aria-label="Prototype"
    items={@ids}
    selected={selected}
    on.select={on.select(value)}
  >
    view label(id) {
      build = all_builds.first_where(it => it.id == id) else return
      count = planned.steps.count(step => step.robot == id)
      {build.robot.name}
      if build.robot.is_retired { <RetiredBadge/> }
      if count > 0 { " " <span class="badge primary">"{count}"</span> }
    }
  </tabs.Tabs>
}

view SlotRow(
  robot: RobotId,
  is_retired: Bool,
  slot: Slot,
  all_parts: [ListedPart],
  edit steps: List<Text>,
) {
  live step = Plan.read(@steps).step_at(robot, slot.position)
  live typed = @step?.serial else ""
  live is_taken_out = @step is some(it) and it.serial is none

  fn fit(serial: Text) {
    if serial.is_blank() {
      plan.leave_alone(edit @steps, robot, slot.position)
    } else {
      plan.set(edit @steps, robot, slot.position, serial)
    }
  }

  fn toggle_taking_out() {
    if @is_taken_out {
      plan.leave_alone(edit @steps, robot, slot.position)
    } else {
      plan.set(edit @steps, robot, slot.position, none)
    }
  }

  <li class.is-planned={@step is not none}>
    <KindIcon kind={slot.kind}/>
    <div>{slot.name}<small class="serial">{slot.serial else "empty"}</small></div>
    if not is_retired {
      <Combobox
        aria-label="Serial number for {slot.name}"
        placeholder={if @is_taken_out { "Left empty" } else { "Serial number to fit" }}
        data-never-store=""
        text={@typed}
        options={suggestions(all_parts, slot, @typed)}
        no_options=""
        on.input={fit(value)}
        on.pick={fit(value.serial)}
      >
        view row(part) {
          <span class="serial">{part.serial}</span>
          " "
          <small class="muted">
            if part.serial == slot.serial {
              "Take it out and refit it"
            } else {
              {whereabouts(part)}
            }
          </small>
        }
      </Combobox>
    }
    <button
      class="ghost small"
      aria-label="Take out {slot.name}"
      aria-pressed={@is_taken_out}
      disabled={slot.serial is none and not @is_taken_out}
      on.click={toggle_taking_out()}
    >
      "Take out"
    </button>
  </li>
}

const max_suggestions = 30

// Spares come first, since fitting one costs no other prototype a pass.
fn suggestions(all_parts: [ListedPart], slot: Slot, typed: Str) -> List<ListedPart> {
  var found =
    all_parts.filter(part => part.details.kind == slot.kind and not part.details.is_retired)
  found.retain(part => text_search.contains(part.serial, typed.trim()))
  found.sort_by(part => part.location is not none)
  found.truncate(max_suggestions)
  found
}
