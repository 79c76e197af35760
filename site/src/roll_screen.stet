// One roll.
import ../../src/account
import ../../src/rolls
import ./inspection { Inspection }
import ./layout { Shell }
import ./words

view RollScreen(id: Text) at "/rolls/{id}" in Shell {
  live me = await Server.account.me()
  live roll = await Server.rolls.one(id)

  <title>"Roll {@roll.tag.number} · Kesim"</title>
  <header>
    <hgroup>
      <h1>"Roll {@roll.tag.number}"</h1>
      <p>
        {words.meters(@roll.tag.length)}
        if not @roll.tag.fabric.is_blank() { " · {@roll.tag.fabric}" }
      </p>
    </hgroup>
  </header>
  <Inspection roll={@roll} may_edit={@me.may_inspect}/>
}
