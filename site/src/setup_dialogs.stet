// The forms for a prototype and for a position. Each adds one if `saved` is none.
import editing { Draft }
import ../../src/positions { ListedPosition }
import ../../src/robots { ListedRobot }
import ./forms { Field, FormButtons, FormDialog, KindField, RetiredField }

pub view RobotDialog(saved: ListedRobot?, on.close) {
  var draft = Draft.of(saved?.robot)

  <FormDialog
    title={if saved is none { "New prototype" } else { "Edit prototype" }}
    on.close={on.close()}
  >
    <form
      edits={edit @draft}
      key={saved?.id else 0}
      on.submit={
        if saved is some(listed) {
          await Server.robots.update(listed.id, form)
        } else {
          await Server.robots.add(form)
        }
        on.close()
      }
    >
      <Field label="Name" value={edit @draft.name} required autofocus/>
      <Field
        label="Description"
        placeholder="Such as its build and its bench"
        value={edit @draft.description}
      />
      if saved is not none {
        <RetiredField
          is_retired={edit @draft.is_retired}
          hint="It leaves the overview, and keeps its record. Its sign-offs lapse for good."
        />
      }
      <FormButtons accept="Save" on.cancel={on.close()}/>
    </form>
  </FormDialog>
}

pub view PositionDialog(saved: ListedPosition?, on.close) {
  var draft = Draft.of(saved?.position)

  <FormDialog
    title={if saved is none { "New position" } else { "Edit position" }}
    on.close={on.close()}
  >
    <form
      edits={edit @draft}
      key={saved?.id else 0}
      on.submit={
        if saved is some(listed) {
          await Server.positions.update(listed.id, form)
        } else {
          await Server.positions.add(form)
        }
        on.close()
      }
    >
      <Field
        label="Name"
        placeholder="Such as Elbow motor"
        value={edit @draft.name}
        required
        autofocus
      />
      <KindField kind={edit @draft.kind}/>
      if saved is not none {
        <RetiredField
          is_retired={edit @draft.is_retired}
          hint="For a position that the design no longer has."
        />
      }
      <FormButtons accept="Save" on.cancel={on.close()}/>
    </form>
  </FormDialog>
}
