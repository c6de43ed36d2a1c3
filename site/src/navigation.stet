// The links down the side, with a count on each that has something to do.
import icons { Icon }
import router
import ../../src/account { Me }
import ../../src/accounts
import ../../src/review
import ../../src/shifts

pub view Navigation(me: Me) {
  <nav>
    <NavLink href="/" sections={["", "institutes"]}><Icon name={icons.scale}/>"Standings"</NavLink>
    <NavLink href="/months/{me.today.year_month()}" sections={["months"]}>
      <Icon name={icons.calendar_days}/>"Months"
    </NavLink>
    <NavLink href="/schedule/{me.today.year_month()}" sections={["schedule", "bookings"]}>
      <Icon name={icons.calendar_plus}/>"Schedule"
    </NavLink>
    <NavLink href="/shifts" sections={["shifts"]}>
      <Icon name={icons.clipboard_list}/>"My shifts"
      if me.person_id is not none { <ReturnedCount/> }
    </NavLink>
    <NavLink href="/roster" sections={["roster"]}><Icon name={icons.users}/>"Roster"</NavLink>
    if me.is_coordinator { <CoordinatorLinks/> }
  </nav>
}

view ReturnedCount() {
  live returned = Server.shifts.returned_count()

  <Count number={@returned}/>
}

view CoordinatorLinks() {
  live waiting = Server.review.waiting_count()
  live newcomers = Server.accounts.newcomer_count()

  <NavLink href="/review" sections={["review"]}>
    <Icon name={icons.inbox}/>"Review"<Count number={@waiting}/>
  </NavLink>
  <NavLink href="/setup" sections={["setup"]}><Icon name={icons.settings}/>"Setup"</NavLink>
  <NavLink href="/accounts" sections={["accounts"]}>
    <Icon name={icons.key_round}/>"Accounts"<Count number={@newcomers}/>
  </NavLink>
}

view Count(number: Int?) {
  if number is some(count) and count > 0 { <span class="count">"{count}"</span> }
}

// The link is marked as the current one when the address begins with one of `sections`.
view NavLink(sections: [Str], children: view(), ...a) {
  live is_current = sections.has(router.segments().first() else "")

  <a aria-current={if @is_current { "page" }} ...>
    children()
  </a>
}
