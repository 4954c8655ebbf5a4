// The coordinators' list of accounts, where they say who works at which desk.
import avatar { Avatar }
import calls
import icons { Icon }
import widgets/menus
import ../../src/account
import ../../src/hotels { ListedHotel }
import ../../src/people { Person, Seat }
import ../../src/roles { Role }
import ./layout { Shell }
import ./parts { Field }

view PeopleScreen() at "/people" in Shell {
  live everyone = await Server.people.list()
  live all_hotels = await Server.hotels.list()
  live me = await Server.account.me()

  <title>"People"</title>
  <hgroup>
    <h1>"People"</h1>
    <p>
      "Whoever is at a hotel's desk can post its rooms, see its parties and answer its requests."
    </p>
  </hgroup>
  <div class="with-aside">
    <ul class="list">
      for person in @everyone {
        <PersonRow person={person} all_hotels={@all_hotels} is_admin={@me.is_admin}/>
      }
    </ul>
    <InvitationForm is_admin={@me.is_admin}/>
  </div>
}

view PersonRow(person: Person, all_hotels: [ListedHotel], is_admin: Bool) {
  <li tabindex="-1">
    <Avatar name={person.name}/>
    <div><bdi>{person.name}</bdi> <small>"{person.email} · {person.role.name}"</small></div>
    if person.is_invited { <span class="badge">"Invited"</span> }
    if person.is_disabled { <span class="badge danger">"Disabled"</span> }
    <DeskPicker person={person} all_hotels={all_hotels}/>
    <AccountMenu person={person} is_admin={is_admin}/>
  </li>
}

view DeskPicker(person: Person, all_hotels: [ListedHotel]) {
  live decision = calls.deciding_on(Seat { person_id: person.id, hotel_id: person.hotel_id })

  <menus.Select aria-label="Desk of {person.email}" class="desk-picker" popup_class="desk-options">
    view label() {
      <bdi>{all_hotels.first_where(it => it.id == person.hotel_id)?.hotel.name else "No desk"}</bdi>
    }
    for listed in all_hotels {
      <menus.Option
        selected={listed.id == person.hotel_id}
        on.click={await Server.people.set_desk(@decision.seen, listed.id)}
      >
        <bdi>{listed.hotel.name}</bdi>
      </menus.Option>
    }
    <menus.Option
      selected={person.hotel_id is none}
      on.click={await Server.people.set_desk(@decision.seen, none)}
    >
      "Not at a desk"
    </menus.Option>
  </menus.Select>
}

view AccountMenu(person: Person, is_admin: Bool) {
  <menus.Menu
    aria-label="More for {person.email}"
    class="ghost icon"
    disabled={not person.may_change}
  >
    view label() { <Icon name={icons.ellipsis}/> }
    for role in Role.all.filter(it => is_admin and it != person.role) key role {
      <menus.MenuItem on.click={await Server.people.set_role(person.id, role)}>
        "Make {role.name}"
      </menus.MenuItem>
    }
    <menus.MenuItem on.click={await Server.people.set_disabled(person.id, not person.is_disabled)}>
      if person.is_disabled { "Enable" } else { "Disable" }
    </menus.MenuItem>
    if person.is_invited {
      <menus.MenuItem on.click={await Server.people.withdraw(person.id)}>
        "Withdraw the invitation"
      </menus.MenuItem>
    }
  </menus.Menu>
}

view InvitationForm(is_admin: Bool) {
  <form
    class="card"
    on.submit={
      await Server.people.invite(form)
      form.reset()
    }
  >
    <h2>"Invite someone"</h2>
    <Field label="Their name" name="name" required autocomplete="off"/>
    <Field label="Their email" name="email" type="email" required autocomplete="off"/>
    <label>
      "Their role"
      <select name="role">
        for role in Role.all.filter(it => is_admin or it is :clerk) key role {
          <option value={role}>{role.name}</option>
        }
      </select>
    </label>
    if is_admin {
      <p class="muted">"An admin can demote or disable any other admin, including you."</p>
    }
    <button class="primary">"Invite"</button>
  </form>
}
