// Inviting someone, and giving a manager their chain.
import editing { Draft }
import widgets/dialog
import widgets/toasts
import ../../src/chains { ListedChain }
import ../../src/people { Person }
import ../../src/roles { Role }
import ./layout { DialogButtons, Field }

pub view InviteDialog(all_chains: List<ListedChain>, is_admin: Bool, on.close) {
  var role = Role.manager

  <dialog.Dialog aria-label="Invitation" on.close={on.close()}>
    <h2>"Invitation"</h2>
    <form
      on.submit={
        await Server.people.invite(form)
        toasts.show("We've emailed them a link to choose a password.", kind: :success)
        await on.close()
      }
    >
      <Field label="Their name" name="name" required autocomplete="off" autofocus/>
      <Field label="Their email" name="email" type="email" required autocomplete="off"/>
      <label>
        "Their role"
        <select name="role" value={edit @role}>
          for choice in Role.all.filter(it => is_admin or it is :manager) key choice {
            <option value={choice}>{choice.name}</option>
          }
        </select>
      </label>
      if @role is :manager {
        <label>
          "Their chain"
          <select name="chain_id"><ChainOptions all_chains={all_chains}/></select>
        </label>
      } else if @role is :admin {
        <p class="muted">"An admin can demote or disable any other admin, including you."</p>
      }
      <DialogButtons accept="Invite" on.cancel={on.close()}/>
    </form>
  </dialog.Dialog>
}

pub view AssignDialog(person: Person, all_chains: List<ListedChain>, on.close) {
  var draft = Draft.of(person.chain_id)

  <dialog.Dialog aria-label="{person.name}'s chain" on.close={on.close()}>
    <h2>"{person.name}'s chain"</h2>
    <form
      edits={edit @draft}
      key={person.id}
      on.submit={
        await Server.people.assign(person.id, form)
        await on.close()
      }
    >
      <label>
        "Their chain"
        <select value={edit @draft}><ChainOptions all_chains={all_chains}/></select>
      </label>
      <p class="muted">"They can enter this chain's counts, and no other's."</p>
      <DialogButtons accept="Save" on.cancel={on.close()}/>
    </form>
  </dialog.Dialog>
}

view ChainOptions(all_chains: List<ListedChain>) {
  <option value="">"No chain"</option>
  for chain in all_chains { <option value={chain.id}>{chain.name}</option> }
}
