// One part, and the swaps that have moved it.
import editing { Draft }
import icons { Icon }
import ../../src/account
import ../../src/parts { ListedPart }
import ../../src/records { SwapId }
import ../../src/swap_log
import ./forms { Field, FormButtons, FormDialog, KindField, RetiredField }
import ./labels { whereabouts }
import ./layout { Shell }
import ./part_addresses { part_href, serial_in }
import ./swap_entry { SwapEntry }

view PartScreen(segment: Text, before: SwapId? = none) at "/parts/{segment}" in Shell {
  live me = await Server.account.me()
  live part = await Server.parts.one(serial_in(segment))
  live page = await Server.swap_log.of_part(serial_in(segment), before)
  var is_editing = false

  <title>{@part.serial}</title>
  <header>
    <hgroup>
      <h1>{@part.serial}</h1>
      <p>"{@part.details.kind.label} · {whereabouts(@part)}"</p>
      <p>{@part.details.description}</p>
    </hgroup>
    if @me.may_record {
      <button on.click={@is_editing = true}><Icon name={icons.pencil}/>"Edit"</button>
    }
  </header>
  if @page.swaps.is_empty() { <p class="empty">"No swap has moved this part."</p> }
  <div class="stack">
    for swap in @page.swaps { <SwapEntry swap={swap}/> }
  </div>
  if @page.next is some(next) {
    <p><a href={part_href(@part.serial, before: next)}>"Older swaps"</a></p>
  }
  if @is_editing {
    <PartDialog part={@part} on.close={@is_editing = false}/>
  }
}

view PartDialog(part: ListedPart, on.close) {
  var draft = Draft.of(part.details)

  <FormDialog title="Edit {part.serial}" on.close={on.close()}>
    <form
      edits={edit @draft}
      key={part.serial}
      on.submit={
        await Server.parts.update(part.serial, form)
        on.close()
      }
    >
      <Field label="Description" value={edit @draft.description} autofocus/>
      <KindField kind={edit @draft.kind}/>
      <RetiredField
        is_retired={edit @draft.is_retired}
        hint="For a part that's scrapped or mustn't be used. Nobody can fit it."
      />
      <FormButtons accept="Save" on.cancel={on.close()}/>
    </form>
  </FormDialog>
}
