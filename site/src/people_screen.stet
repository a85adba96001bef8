// The admins' list of accounts. For anyone else the query is refused, and they get the error page.
import avatar { Avatar }
import widgets/menus { Menu, MenuItem }
import ../../share/roles { Role }
import ../../src/people { Person }
import ./layout { Field, Shell }

view PeopleScreen() at "/people" in Shell {
  live everyone = await Server.people.list()

  <title>"People"</title>
  <h1>"People"</h1>
  <div class="columns">
    <ul class="list wide people">
      for person in @everyone { <PersonRow person={person}/> }
    </ul>
    <InvitationForm/>
  </div>
}

view InvitationForm() {
  <form
    class="card"
    on.submit={
      await Server.people.invite(form)
      form.reset()
    }
  >
    <h2>"Invite someone"</h2>
    <Field label="Their name" name="name" required autocomplete="off"/>
    <Field label="Their email" name="email" type="email" required autocomplete="off"/>
    <label>
      "Their role"
      <select name="role">
        for role in Role.all key role { <option value={role}>{role.label}</option> }
      </select>
    </label>
    <ul class="duties muted">
      for role in Role.all key role { <li><strong>"{role.label}: "</strong> {role.duty}</li> }
    </ul>
    <button class="primary">"Invite"</button>
  </form>
}

view PersonRow(person: Person) {
  <li tabindex="-1">
    <Avatar name={person.name}/>
    <div>{person.name} <small>{person.email}</small></div>
    if person.is_invited { <span class="badge warning">"Invited"</span> }
    if person.is_disabled { <span class="badge danger">"Disabled"</span> }
    <span class="badge">{person.role.label}</span>
    if person.may_change { <PersonMenu person={person}/> }
  </li>
}

view PersonMenu(person: Person) {
  <Menu class="small" aria-label="Change {person.email}">
    view label() { "Change" }
    for role in Role.all.filter(it => it != person.role) key role {
      <MenuItem on.click={await Server.people.set_role(person.id, role)}>
        "Make {role.label.lower_ascii()}"
      </MenuItem>
    }
    <hr/>
    <MenuItem on.click={await Server.people.set_disabled(person.id, not person.is_disabled)}>
      if person.is_disabled { "Enable" } else { "Disable" }
    </MenuItem>
    if person.is_invited {
      <MenuItem on.click={await Server.people.withdraw(person.id)}>"Withdraw invitation"</MenuItem>
    }
  </Menu>
}
