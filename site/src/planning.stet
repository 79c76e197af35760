// A roll's cutting plan, which a manager makes and approves.
import calls { Seen }
import icons { Icon }
import locale
import widgets/dialog
import widgets/toasts
import ../../src/approvals
import ../../src/plan_view { PlanToken, ShownPlan, Signed }
import ../../src/plans
import ../../src/rolls { ShownRoll }
import ./drawing { RollDrawing }
import ./layout { Loading }
import ./plan_tables { BidTable, CutList }
import ./timeline { SincePlanned }
import ./words

pub view Planning(roll: ShownRoll) {
  live loaded = Server.plans.of_roll(roll.id)

  fn make_first() {
    // allow(unchecked-edit): this button is only there while the roll has no plan.
    await Server.plans.make(Seen.of(PlanToken { roll_id: roll.id }), none)
  }

  if @loaded is none {
    <Loading failure={@loaded.failure}/>
  } else if @loaded is some(some(made)) {
    <MadePlan plan={made}/>
  } else {
    <div class="alert decision">
      if roll.version.stage is :inspecting {
        <p>"This roll is still being inspected. It can be planned once that's finished."</p>
      } else {
        <p>"This roll has been inspected, and is ready to plan."</p>
        <button class="primary" on.click={await make_first()}>
          <Icon name={icons.scissors}/>"Find the best cuts"
        </button>
      }
    </div>
    <RollDrawing cloth={roll.cloth}/>
  }
}

// All the plan's buttons share one decision, so a colleague's change stops just one press.
view MadePlan(plan: ShownPlan) {
  live decision = calls.deciding_on(plan.token)

  fn approve() {
    await Server.approvals.approve(@decision.seen)
    toasts.show("The plan is approved.", kind: :success)
  }

  fn withdraw() {
    detail = "Make sure that the roll hasn't been cut. Inspectors will be able to change it again."
    if await dialog.confirm("Withdraw the approval?", detail, accept: "Withdraw") {
      await Server.approvals.withdraw(@decision.seen)
    }
  }

  fn replan(only_buyer_id: Text?) { await Server.plans.make(@decision.seen, only_buyer_id) }

  <Decision
    plan={plan}
    on.approve={await approve()}
    on.withdraw={await withdraw()}
    on.replan={await replan(value)}
  />
  <Figures plan={plan}/>
  <div class.out-of-date={plan.standing is not :current and plan.approved is none}>
    <RollDrawing cloth={plan.cloth} parts={plan.parts}/>
  </div>
  <CutList plan={plan}/>
  <BidTable plan={plan} on.replan={await replan(value)}/>
}

fn by(signed: Signed) -> Text { "by {signed.name} on {locale.date_time(signed.at)}" }

fn only_for(plan: ShownPlan) -> Text {
  bid = plan.bids.first_where(it => it.buyer_id == plan.only_buyer_id) else return ""
  " for {bid.buyer} only,"
}

// Says where the plan stands, and offers the next step. `on.replan` is given the only buyer, if
// any.
view Decision(plan: ShownPlan, on.approve, on.withdraw, on.replan: Text?) {
  if plan.approved is some(signed) {
    <div class="alert success decision">
      <p><strong>"Approved"</strong> " {by(signed)}."</p>
      <button class="ghost" on.click={await on.withdraw()}>"Withdraw approval"</button>
      <button class="primary" on.click={Window.print()}>
        <Icon name={icons.printer}/>"Print cutting ticket"
      </button>
    </div>
  } else if plan.standing is :current {
    <div class="alert decision">
      <p><strong>"Waiting for approval."</strong> " Planned{only_for(plan)} {by(plan.made)}."</p>
      <button class="primary" on.click={await on.approve()}>
        <Icon name={icons.check}/>"Approve plan"
      </button>
    </div>
  } else {
    <OutOfDate plan={plan} on.replan={await on.replan(value)}/>
  }
}

view OutOfDate(plan: ShownPlan, on.replan: Text?) {
  <div class="alert warning decision" role="status">
    <p>
      <strong>"This plan can't be approved. "</strong>
      match plan.standing {
        :cloth_changed => "An inspector has changed the roll since it was made."
        :reopened => "An inspector has reopened the roll, and hasn't finished yet."
        :orders_changed => "The orders for this fabric have changed since it was made."
        :overfills(
          order, left,
        ) => "Order {order} has {words.meters(left)} left, which is less than this plan gives it."
        else => "The buyers' grades have changed since it was made."
      }
    </p>
    if plan.standing is not :reopened {
      if plan.only_buyer_id is not none {
        <button on.click={await on.replan(none)}>"Plan for all buyers"</button>
      }
      <button class="primary" on.click={await on.replan(plan.only_buyer_id)}>
        <Icon name={icons.refresh_cw}/>
        if plan.only_buyer_id is none { "Plan again" } else { "Plan again for the same buyer" }
      </button>
    }
    if plan.standing is :cloth_changed { <SincePlanned roll_id={plan.token.roll_id}/> }
  </div>
}

view Figures(plan: ShownPlan) {
  live length = plan.cloth.length
  live pieces = plan.parts.count(part => part.sale is not none)
  live gain = plan.worth - plan.worth_uncut

  <dl class="stats">
    <div class="money">
      <dt>"Value"</dt>
      <dd>{words.lira(plan.worth)}</dd>
      <dd>
        if plan.worth_uncut == 0 {
          "No buyer would take it uncut"
        } else if @gain > 0 {
          "{words.lira(@gain)} more than uncut"
        } else {
          "{words.lira(plan.worth_uncut)} if sold uncut"
        }
      </dd>
    </div>
    <div>
      <dt>"Pieces"</dt>
      <dd>{words.meters(plan.sold)}</dd>
      <dd>
        "{@pieces.with_noun("piece", "pieces")}, {(plan.parts.size - 1).with_noun("cut", "cuts")}"
      </dd>
    </div>
    <div>
      <dt>"Scrap"</dt>
      <dd>{words.meters(@length - plan.sold)}</dd>
      <dd>"{words.share(@length - plan.sold, @length)} of the roll"</dd>
    </div>
  </dl>
}
