// The researchers' table of accounts.
import avatar { Avatar }
import icons { Icon }
import extra/data_table { DataTable }
import widgets/dialog
import widgets/toasts
import ../../src/account
import ../../src/people { Person }
import ../../src/roles { Role }
import ./layout { Field, Shell }
import ./leaving { calling_off_is_final, what_leaving_erases }

view PeopleScreen() at "/people" in Shell {
  live everyone = await Server.people.list()
  live me = await Server.account.me()
  live columns = [
    data_table.column("name", "Name"),
    data_table.column("email", "Email"),
    data_table.column("role", "Role", filter: true),
    data_table.column("standing", "Status", filter: true),
    data_table.column("answered", "Answers"),
    data_table.actions_column("Actions", width: 104),
  ]
  live table = data_table.table(@everyone, person => person.id, @columns, default_sort: "name")
  var is_inviting = false
  var managed_id = ""

  <title>"People"</title>
  <header>
    <hgroup>
      <h1>"People"</h1>
      <p>"Volunteers can sign up by themselves, or you can invite them by email."</p>
    </hgroup>
    <button class="primary" on.click={@is_inviting = true}>
      <Icon name={icons.user_plus}/>"Invite someone"
    </button>
  </header>
  <DataTable table={@table} label="People">
    view cell(person, field) {
      match field {
        "name" => <span class="person">
          <Avatar name={person.name}/><strong>{person.name}</strong>
        </span>
        "standing" => <span class="status" class.success={person.standing is :taking_part}>
          {@table.cell_text(person, field)}
        </span>
        "actions" => if person.may_change {
          <button
            class="ghost small"
            aria-label="Manage {person.email}"
            on.click={@managed_id = person.id}
          >
            "Manage"
          </button>
        }
        else => "{@table.cell_text(person, field)}"
      }
    }
  </DataTable>
  if @is_inviting {
    <InviteDialog is_admin={@me.role is :admin} on.close={@is_inviting = false}/>
  }
  if @everyone.first_where(it => it.id == @managed_id) is some(person) {
    <ManageDialog person={person} is_admin={@me.role is :admin} on.close={@managed_id = ""}/>
  }
}

view InviteDialog(is_admin: Bool, on.close) {
  <dialog.Dialog aria-label="Invitation" on.close={on.close()}>
    <form
      on.submit={
        await Server.people.invite(form)
        toasts.show("Their invitation is on its way.", kind: :success)
        on.close()
      }
    >
      <h2>"Invite someone"</h2>
      <Field label="Their name" name="name" required autocomplete="off"/>
      <Field label="Their email" name="email" type="email" required autocomplete="off"/>
      <label>
        "Their role"
        <select name="role">
          for role in Role.all.filter(it => is_admin or it is :volunteer) key role {
            <option value={role}>{role.name}</option>
          }
        </select>
      </label>
      if is_admin {
        <p class="muted">
          "Researchers see every answer. An admin can also demote or disable you."
        </p>
      }
      <footer>
        <button class="primary">"Invite"</button>
        <button type="button" on.click={on.close()}>"Cancel"</button>
      </footer>
    </form>
  </dialog.Dialog>
}

view ManageDialog(person: Person, is_admin: Bool, on.close) {
  live is_disabled = person.standing is :disabled

  fn take_out() {
    if await dialog.confirm(
      "Take {person.name} ({person.email}) out of the study?",
      detail: "{what_leaving_erases("Their")} Their account stays disabled.",
      accept: "Erase and take out",
      is_destructive: true,
    ) {
      await Server.people.take_out(person.id)
      toasts.show("They've been taken out of the study.")
    }
  }

  <dialog.Dialog aria-label={person.name} on.close={on.close()}>
    <div class="stack">
      <hgroup><h2>{person.name}</h2><p>"{person.email}, {person.role.name}"</p></hgroup>
      <p class="muted">
        "Disabling an account signs it out, and cancels its open interviews. {calling_off_is_final}"
      </p>
      <div class="row">
        for role in Role.all.filter(it => is_admin and it != person.role) key role {
          <button on.click={await Server.people.set_role(person.id, role)}>
            "Make {role.name}"
          </button>
        }
        <button on.click={await Server.people.set_disabled(person.id, not @is_disabled)}>
          if @is_disabled { "Enable" } else { "Disable" }
        </button>
        if person.may_take_out {
          <button on.click={await take_out()}>"Take out of the study"</button>
        }
        if person.standing is :invited {
          <button on.click={await Server.people.withdraw(person.id)}>"Delete"</button>
        }
      </div>
    </div>
    <footer><button autofocus on.click={on.close()}>"Close"</button></footer>
  </dialog.Dialog>
}
