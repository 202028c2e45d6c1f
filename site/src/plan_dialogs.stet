// The chief modeler's forms for a cover's terms and branches.
import editing { Draft }
import router
import widgets/dialog
import ../../share/worksheet { Currency }
import ../../src/branches { ListedBranch }
import ../../src/covers { Cover, Plan }
import ./layout { Field, FormButtons }

// A cover that follows an `earlier` one starts with its events and branches, and all its terms but
// the name and the price.
pub view NewCoverDialog(earlier: Cover? = none, on.close) {
  live company = Server.branches.list()

  <dialog.Dialog aria-label="Start a cover" on.close={on.close()}>
    <h2>"New cover"</h2>
    if @company is some(listed) {
      <NewCoverForm company={listed} earlier={earlier} on.close={on.close()}/>
    }
  </dialog.Dialog>
}

view NewCoverForm(company: [ListedBranch], earlier: Cover?, on.close) {
  var draft = Draft<Plan>.blank().preset((edit plan) => {
    if earlier is some(cover) {
      plan.terms.currency.set(cover.plan.terms.currency)
      plan.terms.worst_count.set(cover.plan.terms.worst_count)
      plan.terms.retention.set(cover.plan.terms.retention)
      plan.terms.limit.set(cover.plan.terms.limit)
      plan.terms.weighs_by_likelihood.set(cover.plan.terms.weighs_by_likelihood)
      plan.branch_ids.set(cover.plan.branch_ids)
    } else {
      plan.terms.currency.set(:usd)
      plan.terms.retention.set(0)
      plan.branch_ids.set(company.map(entry => entry.branch.id))
    }
  })

  fn create(plan: Plan) {
    id = match earlier {
      some(cover) => await Server.covers.follow(cover.id, plan)
      none => await Server.covers.add(plan)
    }

    router.push("/covers/{id}")
  }

  <form edits={edit @draft} key={1} on.submit={await create(form)}>
    if earlier is some(cover) {
      <p>
        "It will have the events and return periods of {cover.plan.terms.name}, with every loss blank."
      </p>
    }
    <PlanFields draft={edit @draft} company={company}/>
    <FormButtons submit="Create" on.cancel={on.close()}/>
  </form>
}

pub view EditCoverDialog(cover: Cover, on.close) {
  live company = Server.branches.list()
  var draft = Draft.of(cover.plan)

  <dialog.Dialog aria-label="The cover's terms" on.close={on.close()}>
    <h2>"Terms"</h2>
    if @company is some(listed) {
      <form
        edits={edit @draft}
        key={cover.id}
        on.submit={
          await Server.covers.update(cover.id, form)
          await on.close()
        }
      >
        <PlanFields draft={edit @draft} company={listed}/>
        <FormButtons submit="Save" on.cancel={on.close()}/>
      </form>
    }
  </dialog.Dialog>
}

view PlanFields(edit draft: Draft<Plan>, company: [ListedBranch]) {
  <Field label="Name" value={edit @draft.terms.name} placeholder="2027 earthquake cover" autofocus/>
  <div class="field-pair">
    <Field label="Price" inputmode="decimal" value={edit @draft.terms.price}/>
    <label>
      "Currency"
      <select value={edit @draft.terms.currency}>
        for currency in Currency.all key currency {
          <option value={currency}>{currency.code()}</option>
        }
      </select>
    </label>
  </div>
  <div class="stack tight">
    <Field label="Worst events to count" inputmode="numeric" value={edit @draft.terms.worst_count}/>
    <small class="muted">"Any event that's tied with the last of these counts too."</small>
  </div>
  <div class="stack tight">
    <div class="field-pair even">
      <Field label="Retention" inputmode="numeric" value={edit @draft.terms.retention}/>
      <Field label="Limit" inputmode="numeric" placeholder="None" value={edit @draft.terms.limit}/>
    </div>
    <small class="muted">
      "In each event, the policy pays the company's loss less the retention, up to the limit."
    </small>
  </div>
  <div class="stack tight">
    <label>
      <input type="checkbox" checked={edit @draft.terms.weighs_by_likelihood}/>
      "Weigh by likelihood"
    </label>
    <small class="muted">
      "Each event then needs a return period, and a rarer one weighs less."
    </small>
  </div>
  <fieldset class="choices">
    <legend>"Branches that share the price"</legend>
    if company.is_empty() { <a href="/branches">"Add the company's branches first"</a> }
    for entry in company key entry.branch.id {
      <label>
        <input type="checkbox" value={entry.branch.id} checked={edit @draft.branch_ids}/>
        {entry.branch.details.name}
      </label>
    }
  </fieldset>
}
