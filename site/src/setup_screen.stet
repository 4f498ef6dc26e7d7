// Where a lead lists the prototypes, and the positions that they all have.
import icons { Icon }
import ../../src/account
import ../../src/positions { ListedPosition }
import ../../src/robots { ListedRobot }
import ./forms { EditButton }
import ./labels { KindIcon, RetiredBadge }
import ./layout { Shell }
import ./setup_dialogs { PositionDialog, RobotDialog }

view SetupScreen() at "/setup" in Shell {
  live me = await Server.account.me()
  live all_robots = await Server.robots.list()
  live all_positions = await Server.positions.list()

  <title>"Setup"</title>
  <header>
    <hgroup>
      <h1>"Setup"</h1>
      <p>"Every prototype has the same positions, and each position holds one part."</p>
    </hgroup>
  </header>
  <div class="columns">
    <RobotList rows={@all_robots} may_edit={@me.is_lead}/>
    <PositionList rows={@all_positions} may_edit={@me.is_lead}/>
  </div>
}

view RobotList(rows: [ListedRobot], may_edit: Bool) {
  var is_adding = false

  <section class="robots">
    <header>
      <h2>"Prototypes"</h2>
      if may_edit {
        <button on.click={@is_adding = true}><Icon name={icons.plus}/>"Add a prototype"</button>
      }
    </header>
    if rows.is_empty() { <p class="empty">"There are no prototypes yet."</p> }
    <ul class="list">
      for listed in rows { <RobotRow listed={listed} may_edit={may_edit}/> }
    </ul>
    if @is_adding {
      <RobotDialog saved={none} on.close={@is_adding = false}/>
    }
  </section>
}

view RobotRow(listed: ListedRobot, may_edit: Bool) {
  live robot = listed.robot
  var is_editing = false

  <li>
    <Icon name={icons.bot} class="muted"/>
    <div>
      <a href="/robots/{listed.id}">{@robot.name}</a>
      if @robot.is_retired { <RetiredBadge/> }
      <small>{@robot.description}</small>
    </div>
    if may_edit {
      <EditButton name={@robot.name} on.click={@is_editing = true}/>
    }
    if @is_editing {
      <RobotDialog saved={listed} on.close={@is_editing = false}/>
    }
  </li>
}

view PositionList(rows: [ListedPosition], may_edit: Bool) {
  var is_adding = false

  <section class="positions">
    <header>
      <h2>"Positions"</h2>
      if may_edit {
        <button on.click={@is_adding = true}><Icon name={icons.plus}/>"Add a position"</button>
      }
    </header>
    if rows.is_empty() { <p class="empty">"There are no positions yet."</p> }
    <ul class="list">
      for listed in rows { <PositionRow listed={listed} may_edit={may_edit}/> }
    </ul>
    if @is_adding {
      <PositionDialog saved={none} on.close={@is_adding = false}/>
    }
  </section>
}

view PositionRow(listed: ListedPosition, may_edit: Bool) {
  live position = listed.position
  var is_editing = false

  <li>
    <KindIcon kind={@position.kind}/>
    <div>
      {@position.name}
      if @position.is_retired { <RetiredBadge/> }
      <small>{@position.kind.label}</small>
    </div>
    if may_edit {
      <EditButton name={@position.name} on.click={@is_editing = true}/>
    }
    if @is_editing {
      <PositionDialog saved={listed} on.close={@is_editing = false}/>
    }
  </li>
}
