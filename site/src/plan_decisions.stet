// Says whether the plan has changes, and lets a member adopt or discard them.
import calls
import widgets/dialog
import widgets/toasts
import ../../src/plan { Plan }

// This has to cover every call below, so that the plan's effects are hidden meanwhile.
pub live is_saving =
  not Server.plan.adopt.pending.is_empty() or not Server.plan.discard.pending.is_empty()

pub view PlanDecisions(plan: Plan, has_changes: Bool) {
  live decision = calls.deciding_on(plan)

  action adopt() {
    skip if running

    number = plan.based_on + 1
    detail = "Stories will be written and approved by it from now on. An adopted order can never be changed."
    if await dialog.confirm("Adopt the whole plan as order {number}?", detail, accept: "Adopt it") {
      await Server.plan.adopt(@decision.seen)
      toasts.show("Order {number} has been adopted.", kind: :success)
    }
  }

  action discard() {
    skip if running

    detail = "All its changes will be lost, including those that other members made."
    if await dialog.confirm(
      "Discard the whole plan?",
      detail,
      accept: "Discard it",
      is_destructive: true,
    ) {
      await Server.plan.discard(@decision.seen)
    }
  }

  <div class="notice plan-status" class.attention={has_changes}>
    <p role="status">
      if has_changes { <strong>"Not adopted yet. "</strong> } else { "No changes are planned. " }
      if plan.based_on == 0 {
        "Teachers and authors have no order."
      } else {
        "Today's order is order {plan.based_on}."
      }
    </p>
    if has_changes {
      <div class="row">
        <a href="#changes">"Changes"</a>
        <button on.click={discard()}>"Discard"</button>
        <button class="primary" on.click={adopt()}>"Adopt as order {plan.based_on + 1}"</button>
      </div>
    }
  </div>
}
