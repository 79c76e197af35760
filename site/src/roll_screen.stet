// One roll.
import calls
import icons { Icon }
import router
import widgets/dialog
import widgets/menus
import widgets/tabs
import widgets/toasts
import ../../src/account
import ../../src/rolls { ShownRoll }
import ./defect_forms { has_unrecorded_defect }
import ./inspection { DefectsTab }
import ./layout { Shell }
import ./planning { Planning }
import ./roll_forms { TagDialog }
import ./timeline { History }
import ./words

table Section | title: Str {
  plan        | "Cutting plan"
  defects     | "Defects"
  history     | "History"
}

view RollScreen(id: Text, edit show: Section? = none) at "/rolls/{id}" in Shell {
  live me = await Server.account.me()
  live roll = await Server.rolls.one(id)
  live sections = Section.all.filter(it => @me.may_manage or it is not :plan)

  // This is chosen once, so that a colleague's decision doesn't move anyone to another tab.
  var usual: Section = if @roll.version.stage is :inspecting { :defects } else { :plan }
  live section = @sections.first_where(it => it == (@show else @usual)) else :defects
  live may_edit = @me.may_inspect and @roll.version.stage is not :approved(_)

  <title>"Roll {@roll.tag.number} · Kesim"</title>
  <header>
    <hgroup>
      <h1>"Roll {@roll.tag.number}"</h1>
      <p>
        {words.meters(@roll.tag.length)}
        if not @roll.tag.fabric.is_blank() { " · {@roll.tag.fabric}" }
      </p>
    </hgroup>
    if @may_edit { <InspectorButtons roll={@roll}/> }
  </header>
  <tabs.Tabs
    id="roll"
    aria-label="This roll"
    items={@sections}
    selected={@section}
    on.select={@show = value}
  >
    view label(it) { "{it.title}" }
  </tabs.Tabs>
  <tabs.Panel id="roll" class="roll-panel">
    if @section is :plan { <Planning roll={@roll}/> }
    if @section is :history { <History roll_id={id}/> }
    <DefectsTab roll={@roll} may_edit={@may_edit} is_open={@section is :defects}/>
  </tabs.Panel>
}

view InspectorButtons(roll: ShownRoll) {
  live decision = calls.deciding_on(roll.version)
  var is_editing = false

  fn finish() {
    if has_unrecorded_defect() {
      fail calls.invalid(
        "A defect hasn't been recorded. Record it or discard it, under Defects, before you finish."
      )
    }

    await Server.rolls.finish(@decision.seen)
    toasts.show("Roll {roll.tag.number} is ready for a manager.", kind: :success)
  }

  fn delete() {
    question = "Delete roll {roll.tag.number}?"
    detail = "Its defects and its history go with it. This can't be undone."
    if not await dialog.confirm(question, detail, accept: "Delete", is_destructive: true) { return }

    // If a colleague's change has just taken this away, `decision` would only say to try again.
    latest = await Server.rolls.one(roll.id)
    if not latest.may_delete {
      fail calls.forbidden(
        "You can no longer delete this roll. If it hasn't been planned, ask an admin."
      )
    }

    await Server.rolls.delete(@decision.seen)
    router.replace("/")
  }

  <div class="row">
    if roll.version.stage is :inspecting {
      <button on.click={await finish()}><Icon name={icons.check}/>"Finish inspection"</button>
    } else {
      <button on.click={await Server.rolls.reopen(@decision.seen)}>"Reopen inspection"</button>
    }
    <menus.Menu aria-label="More" class="icon">
      view label() { <Icon name={icons.ellipsis}/> }
      <menus.MenuItem on.click={@is_editing = true}>"Edit number, fabric or length"</menus.MenuItem>
      if roll.may_delete {
        <menus.MenuItem on.click={await delete()}>"Delete roll"</menus.MenuItem>
      }
    </menus.Menu>
  </div>
  if @is_editing { <TagDialog roll={roll} on.close={@is_editing = false}/> }
}
