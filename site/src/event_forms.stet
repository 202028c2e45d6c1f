// Adding, renaming and removing an event.
import calls
import editing { Draft }
import icons { Icon }
import widgets/dialog
import widgets/menus
import ../../share/worksheet { Event }
import ../../src/events
import ./layout { Field, FormButtons }

pub view NewEventForm(cover_id: Str) {
  var added_count = 0  // Each event gets new fields, as undo_keys.stet explains.

  <form
    class="row new-event"
    on.submit={
      _ = await Server.events.add(cover_id, form)
      form.reset()
      @added_count += 1
      Window.focus("new-event")
    }
  >
    <Field
      key={@added_count}
      label="New event"
      id="new-event"
      name="name"
      placeholder="Hayward Fault"
      autocomplete="off"
    />
    <Field
      key={@added_count}
      label="Magnitude"
      name="magnitude"
      inputmode="decimal"
      placeholder="Optional"
      autocomplete="off"
    />
    <button><Icon name={icons.plus}/>"Add event"</button>
  </form>
}

pub view EventMenu(cover_id: Str, event: Event) {
  live decision = calls.deciding_on(event)
  var is_editing = false

  fn remove() {
    title: Text = "Remove {event.details.name}?"
    detail = "Its losses and return period will go too. Nothing that's been published will change."
    if await dialog.confirm(title, detail, accept: "Remove", is_destructive: true) {
      await Server.events.remove(cover_id, @decision.seen)
    }
  }

  <menus.Menu aria-label="Change {event.details.name}" class="ghost icon small">
    view label() { <Icon name={icons.ellipsis}/> }
    <menus.MenuItem on.click={@is_editing = true}>"Edit name or magnitude"</menus.MenuItem>
    <menus.MenuItem on.click={await remove()}>"Remove event"</menus.MenuItem>
  </menus.Menu>
  if @is_editing {
    <EventDialog cover_id={cover_id} event={event} on.close={@is_editing = false}/>
  }
}

view EventDialog(cover_id: Str, event: Event, on.close) {
  var draft = Draft.of(event.details)

  <dialog.Dialog aria-label="Edit event" on.close={on.close()}>
    <h2>"Edit event"</h2>
    <form
      edits={edit @draft}
      key={event.id}
      on.submit={
        await Server.events.update(cover_id, event.id, form)
        await on.close()
      }
    >
      <Field label="Name" value={edit @draft.name} autofocus/>
      <Field label="Magnitude" inputmode="decimal" value={edit @draft.magnitude}/>
      <FormButtons submit="Save" on.cancel={on.close()}/>
    </form>
  </dialog.Dialog>
}
