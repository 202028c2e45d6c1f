// The chief modeler's forms for a cover's terms and branches.
import editing { Draft }
import router
import widgets/dialog
import ../../share/worksheet { Currency }
import ../../src/branches { ListedBranch }
import ../../src/covers { Cover, Plan }
import ./layout { Field, FormButtons }
import ./typed_amounts { read_typed_amount }

// A cover that follows an `earlier` one starts with its events and branches, and all its terms but
// the name and the price.
pub view NewCoverDialog(earlier: Cover? = none, on.close) {
  live company = Server.branches.list()

  <dialog.Dialog aria-label="Start a cover" on.close={on.close()}>
    <h2>"New cover"</h2>
    if @company is some(listed) {
      <NewCoverForm company={listed} earlier={earlier} on.close={on.close()}/>
    }
  </dialog.Dialog>
}

view NewCoverForm(company: [ListedBranch], earlier: Cover?, on.close) {
  var draft = Draft<Plan>.blank().preset((edit plan) => {
    if earlier is some(cover) {
      plan.terms.currency.set(cover.plan.terms.currency)
      plan.terms.worst_count.set(cover.plan.terms.worst_count)
      plan.terms.retention.set(cover.plan.terms.retention)
      plan.terms.limit.set(cover.plan.terms.limit)
      plan.terms.weighs_by_likelihood.set(cover.plan.terms.weighs_by_likelihood)
      plan.branch_ids.set(cover.plan.branch_ids)
    } else {
      plan.terms.currency.set(:usd)
      plan.terms.retention.set(0)
      plan.branch_ids.set(company.map(entry => entry.branch.id))
    }
  })

  fn create(plan: Plan) {
    id = match earlier {
      some(cover) => await Server.covers.follow(cover.id, plan)
      none => await Server.covers.add(plan)
    }

    router.push("/covers/{id}")
  }

  <form edits={edit @draft} key={1} on.submit={await create(form)}>
    if earlier is some(cover) {
      <p>
        "It will have the events and return periods of {cover.plan.terms.name}, with every loss blank."
      </p>
    }
    <PlanFields draft={edit @draft} company={company}/>
    <FormButtons submit="Create" on.cancel={on.close()}/>
  </form>
}

pub view EditCoverDialog(cover: Cover, on.close) {
  live company = Server.branches.list()
  var draft = Draft.of(cover.plan)

  <dialog.Dialog aria-label="The cover's terms" on.close={on.close()}>
    <h2>"Terms"</h2>
    if @company is some(listed) {
      <form
        edits={edit @draft}
        key={cover.id}
        on.submit={
          await Server.covers.update(cover.id, form)
          await on.close()
        }
      >
        <PlanFields draft={edit @draft} company={listed}/>
        <FormButtons submit="Save" on.cancel={on.close()}/>
      </form>
    }
  </dialog.Dialog>
}

view PlanFields(edit draft: Draft<Plan>, company: [ListedBranch]) {
  live chosen = @draft.terms.currency.value() else panic("the form starts with a currency")

  <Field label="Name" value={edit @draft.terms.name} placeholder="2027 earthquake cover" autofocus/>
  <div class="field-pair">
    <Field label="Price" inputmode="decimal" value={edit @draft.terms.price}/>
    <label>
      "Currency"
      <select value={edit @draft.terms.currency}>
        for currency in Currency.all key currency {
          <option value={currency}>{currency.code()}</option>
        }
      </select>
    </label>
  </div>
  <div class="stack tight">
    <Field label="Worst events to count" inputmode="numeric" value={edit @draft.terms.worst_count}/>
    <small class="muted">"Any event that's tied with the last of these counts too."</small>
  </div>
  <div class="stack tight">
    <div class="field-pair even">
      <AmountField
        label="Retention"
        currency={@chosen}
        text={@draft.terms.retention.text()}
        form-part={edit @draft.terms.retention}
        on.enter={editing.enter(edit @draft.terms.retention, value.digits, shown: value.text)}
        on.refuse={editing.enter_invalid(edit @draft.terms.retention, value)}
      />
      <AmountField
        label="Limit"
        placeholder="None"
        currency={@chosen}
        text={@draft.terms.limit.text()}
        form-part={edit @draft.terms.limit}
        on.enter={editing.enter(edit @draft.terms.limit, value.digits, shown: value.text)}
        on.refuse={editing.enter_invalid(edit @draft.terms.limit, value)}
      />
    </div>
    <small class="muted">
      "In each event, the policy pays the company's loss less the retention, up to the limit."
    </small>
  </div>
  <div class="stack tight">
    <label>
      <input type="checkbox" checked={edit @draft.terms.weighs_by_likelihood}/>
      "Weigh by likelihood"
    </label>
    <small class="muted">
      "Each event then needs a return period, and a rarer one weighs less."
    </small>
  </div>
  <fieldset class="choices">
    <legend>"Branches that share the price"</legend>
    if company.is_empty() { <a href="/branches">"Add the company's branches first"</a> }
    for entry in company key entry.branch.id {
      <label>
        <input type="checkbox" value={entry.branch.id} checked={edit @draft.branch_ids}/>
        {entry.branch.details.name}
      </label>
    }
  </fieldset>
}

// `digits` is what was typed as a plain number, or "" for a blank.
data TypedAmount { text: Text, digits: Text }

// It's typed as a loss is. Its range is left to the type of the part that it's entered in.
view AmountField(
  label: Str,
  text: Str,
  currency: Currency,
  on.enter: TypedAmount,
  on.refuse: Text,
  ...input,
) {
  live problem = problem_with(text, currency, label.lower_ascii())

  fn enter(typed: Text) {
    amount = read_typed_amount(typed, currency, label) catch _ { return on.refuse(typed) }
    on.enter(TypedAmount { text: typed, digits: amount.map(it => "{it}") else "" })
  }

  // A symbol that was right for one currency may be wrong for the next.
  task read_again {
    restart on currency

    enter(text)
  }

  <Field label={label} value={text} form-problem={@problem} on.input={enter(value)} .../>
}

fn problem_with(text: Str, currency: Currency, noun: Str) -> Text? {
  _ = read_typed_amount(text, currency, noun) catch unreadable { return unreadable.message }
  none
}
