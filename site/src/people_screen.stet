// The producers' list of accounts. For anyone else the query is refused, and they get the error
// page.
import avatar { Avatar }
import icons { Icon }
import widgets/menus
import widgets/toasts
import ../../src/account
import ../../src/people { Person }
import ../../src/roles { Role }
import ./layout { Field, Shell }

view PeopleScreen() at "/people" in Shell {
  live everyone = await Server.people.list()
  live me = await Server.account.me()
  live is_admin = @me.role is :admin

  <title>"People"</title>
  <header>
    <hgroup>
      <h1>"People"</h1>
      <p>"Reporters ask for time, editors run the suite, and producers plan the day."</p>
    </hgroup>
  </header>
  <div class="with-aside">
    <ul class="list">
      for person in @everyone { <PersonRow person={person} is_admin={@is_admin}/> }
    </ul>
    <aside><InviteForm is_admin={@is_admin}/></aside>
  </div>
}

view InviteForm(is_admin: Bool) {
  <form
    class="card"
    on.submit={
      await Server.people.invite(form)
      form.reset()
      toasts.show("They'll get a link by email.", kind: :success)
    }
  >
    <h2>"Invite someone"</h2>
    <Field label="Their name" name="name" required autocomplete="off"/>
    <Field label="Their email" name="email" type="email" required autocomplete="off"/>
    <label>
      "Their role"
      <select name="role">
        for role in Role.all.filter(it => is_admin or it is :reporter) key role {
          <option value={role}>{role.name}</option>
        }
      </select>
    </label>
    <p class="muted">
      if is_admin {
        "An admin can do everyone's job, and can demote or disable any other admin, including you."
      } else {
        "Only an admin can give the other roles."
      }
    </p>
    <button class="primary">"Invite"</button>
  </form>
}

view PersonRow(person: Person, is_admin: Bool) {
  <li tabindex="-1">
    <Avatar name={person.name}/>
    <div>{person.name}<small>{person.email}</small></div>
    if person.is_disabled {
      <span class="badge danger">"disabled"</span>
    } else if person.is_invited {
      <span class="badge warning">"invited"</span>
    }
    <span class="badge">{person.role.name}</span>
    <span class="options">
      if person.may_change { <PersonMenu person={person} is_admin={is_admin}/> }
    </span>
  </li>
}

view PersonMenu(person: Person, is_admin: Bool) {
  <menus.Menu aria-label="Options for {person.email}" class="ghost icon small">
    view label() { <Icon name={icons.ellipsis}/> }
    for role in Role.all.filter(it => is_admin and it != person.role) key role {
      <menus.MenuItem on.click={await Server.people.set_role(person.id, role)}>
        "Make {role.name}"
      </menus.MenuItem>
    }
    <menus.MenuItem on.click={await Server.people.set_disabled(person.id, not person.is_disabled)}>
      if person.is_disabled { "Enable" } else { "Disable" }
    </menus.MenuItem>
    if person.is_invited {
      <menus.MenuItem on.click={await Server.people.withdraw(person.id)}>
        "Withdraw the invitation"
      </menus.MenuItem>
    }
  </menus.Menu>
}
