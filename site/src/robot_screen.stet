// One prototype: the parts that it has now, and the passes that still describe them.
import icons { Icon }
import ../../src/account
import ../../src/board { Cell }
import ../../src/builds { Slot }
import ../../src/records { RobotId }
import ../../src/sign_off_reports { ListedSignOff }
import ./cells { CellSummary, Tally, touched_positions }
import ./labels {
  Byline, KindIcon, PlanLink, RenamedSigner, RetiredBadge, Serial, SignOffBadge, SignedOffMark,
  SwapLink,
}
import ./layout { Shell }

view RobotScreen(id: RobotId) at "/robots/{id}" in Shell {
  live me = await Server.account.me()
  live build = await Server.builds.one(id)
  live tests = await Server.board.of_robot(id)
  live sign_offs = await Server.sign_off_reports.of_robot(id)

  <title>{@build.robot.name}</title>
  <header>
    <hgroup>
      <h1>
        {@build.robot.name}
        if @build.robot.is_retired { <RetiredBadge/> }
        if @sign_offs.any(it => it.is_current) { " " <SignedOffMark/> }
      </h1>
      <p>{@build.robot.description}</p>
    </hgroup>
    <a class="button ghost" href="/swaps?robot={id}"><Icon name={icons.history}/>"Its swaps"</a>
    if @me.is_lead and not @build.robot.is_retired {
      <a class="button" href="/robots/{id}/sign-off"><Icon name={icons.signature}/>"Sign off"</a>
    }
    <PlanLink robot={id}/>
  </header>
  if not @tests.is_empty() { <Tally cells={@tests}/> }
  <div class="columns">
    <section class="wide">
      <h2>"Bench tests"</h2>
      if @tests.is_empty() { <p class="empty">"The lead hasn't listed any tests yet."</p> }
      <ul class="list cell-rows">
        for cell in @tests key cell.test_id {
          <TestRow cell={cell} may_record={@me.may_record and not @build.robot.is_retired}/>
        }
      </ul>
    </section>
    <section>
      <h2>"Parts fitted now"</h2>
      if @build.slots.is_empty() {
        <p class="empty">"The lead hasn't listed any positions yet."</p>
      }
      <ul class="list slots">
        for slot in @build.slots { <SlotRow slot={slot}/> }
      </ul>
    </section>
  </div>
  <section>
    <h2>"Sign-offs"</h2>
    if @sign_offs.is_empty() {
      <p class="empty">"No lead has signed off this prototype."</p>
    }
    <ul class="list sign-offs">
      for listed in @sign_offs { <SignOffRow listed={listed}/> }
    </ul>
  </section>
}

view SignOffRow(listed: ListedSignOff) {
  <li>
    <div>
      <a href="/sign-offs/{listed.id}">"Sign-off {listed.id}"</a> " · {listed.purpose}"
      <Byline by={listed.by}/>
      if listed.renamed_signer is some(name) { <small><RenamedSigner name={name}/></small> }
    </div>
    <SignOffBadge is_current={listed.is_current}/>
  </li>
}

view TestRow(cell: Cell, may_record: Bool) {
  live touched = touched_positions(cell)

  <li>
    <div>
      <a href="/tests/{cell.test_id}">{cell.test}</a>
      <ul class="chips" aria-label="Depends on">
        for name in @touched {
          <li class="badge warning"><Icon name={icons.wrench}/>"{name}, touched"</li>
        }
        for name in cell.positions if not @touched.has(name) { <li class="badge">{name}</li> }
      </ul>
    </div>
    <CellSummary cell={cell} may_record={may_record}/>
  </li>
}

view SlotRow(slot: Slot) {
  <li>
    <KindIcon kind={slot.kind}/>
    <div>
      <div class="fitted"><span>{slot.name}</span><Serial serial={slot.serial}/></div>
      <small>
        if slot.last_touched_in is some(swap) {
          "Since " <SwapLink id={swap}/>
        } else {
          "Never fitted"
        }
      </small>
    </div>
  </li>
}
