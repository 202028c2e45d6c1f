// Where the chief modeler lists the company's branches, and says who heads each.
import calls
import editing { Draft }
import icons { Icon }
import locale
import text_search
import widgets/combobox
import widgets/dialog
import ../../src/branches { BranchDetails, BranchRecord, ListedBranch }
import ../../src/people { Person }
import ./layout { Field, FormButtons, Shell }

view BranchesScreen() at "/branches" in Shell {
  live listed = await Server.branches.list()
  live everyone = await Server.people.list()
  var is_adding = false

  <title>"Branches"</title>
  <header>
    <hgroup>
      <h1>"Branches"</h1>
      <p>"A branch's heads see its published charges, and no other branch's."</p>
    </hgroup>
    <button class="primary" on.click={@is_adding = true}>"Add a branch"</button>
  </header>
  if @listed.is_empty() {
    <p class="empty">"Add the branches that share the price."</p>
  }
  <ul class="list" tabindex="-1">
    for entry in @listed key entry.branch.id { <BranchItem entry={entry} everyone={@everyone}/> }
  </ul>
  if @is_adding {
    <NewBranchDialog everyone={@everyone} on.close={@is_adding = false}/>
  }
}

view BranchItem(entry: ListedBranch, everyone: [Person]) {
  live name = entry.branch.details.name
  live decision = calls.deciding_on(entry.branch)
  var is_editing = false

  <li>
    <div>
      {@name}
      if entry.head_names.is_empty() {
        <small><span class="warning">"No head yet"</span></small>
      } else {
        <small>"Headed by {locale.list(entry.head_names)}"</small>
      }
    </div>
    <button class="ghost" aria-label="Edit {@name}" on.click={@is_editing = true}>"Edit"</button>
    <button
      class="ghost icon"
      aria-label="Delete {@name}"
      on.click={
        if await dialog.confirm("Delete {@name}?", accept: "Delete", is_destructive: true) {
          await Server.branches.delete(@decision.seen)
        }
      }
    >
      <Icon name={icons.trash_2}/>
    </button>
    if @is_editing {
      <EditBranchDialog branch={entry.branch} everyone={everyone} on.close={@is_editing = false}/>
    }
  </li>
}

view NewBranchDialog(everyone: [Person], on.close) {
  var draft = Draft<BranchDetails>.blank()

  <dialog.Dialog aria-label="New branch" on.close={on.close()}>
    <h2>"New branch"</h2>
    <form
      edits={edit @draft}
      key={1}
      on.submit={
        _ = await Server.branches.add(form)
        await on.close()
      }
    >
      <BranchFields draft={edit @draft} everyone={everyone}/>
      <FormButtons submit="Add" on.cancel={on.close()}/>
    </form>
  </dialog.Dialog>
}

view EditBranchDialog(branch: BranchRecord, everyone: [Person], on.close) {
  var draft = Draft.of(branch.details)

  <dialog.Dialog aria-label="Edit branch" on.close={on.close()}>
    <h2>"Edit branch"</h2>
    <form
      edits={edit @draft}
      key={branch.id}
      on.submit={
        await Server.branches.update(branch.id, form)
        await on.close()
      }
    >
      <BranchFields draft={edit @draft} everyone={everyone}/>
      <FormButtons submit="Save" on.cancel={on.close()}/>
    </form>
  </dialog.Dialog>
}

view BranchFields(edit draft: Draft<BranchDetails>, everyone: [Person]) {
  var search = ""
  live head_ids = @draft.head_ids.value() else []
  live choices = everyone.map(person => combobox.Option {
    value: person.id,
    label: "{person.name} ({person.email})",
  })

  <Field label="Name" value={edit @draft.name} required autofocus/>
  <div class="stack tight">
    <label for="heads">"Heads"</label>
    <combobox.MultiSelect
      id="heads"
      placeholder="Type a name"
      chosen={@choices.filter(choice => @head_ids.has(choice.value))}
      options={@choices.filter(choice => text_search.contains(choice.label, @search))}
      on.search={@search = value}
      on.change={@draft.head_ids.set(value.map(choice => choice.value))}
    />
    <small class="muted">
      "They'll see all that was ever published for this branch. A modeler can't be a head."
    </small>
  </div>
}
