// The links in the header, each with a count of what's waiting there.
import icons { Icon }
import router
import ../../src/desk { ToDo }
import ../../src/roles { Role }

pub view Navigation(role: Role) {
  live latest = Server.desk.to_do()
  live to_do = @latest else ToDo { replies: 0 }

  <nav>
    <NavLink href="/" section="" count={@to_do.replies}>
      <Icon name={icons.warehouse}/>"Garage"
    </NavLink>
    if role is :expert {
      <NavLink href="/desk" section="desk" count={@to_do.questions}>
        <Icon name={icons.inbox}/>"Desk"
      </NavLink>
      <NavLink href="/review" section="review" count={@to_do.reviews}>
        <Icon name={icons.flag}/>"Review"
      </NavLink>
    }
    <NavLink href="/answers" section="answers"><Icon name={icons.book_open}/>"Library"</NavLink>
    <NavLink href="/club" section="club"><Icon name={icons.car_front}/>"Club cars"</NavLink>
    if role is :admin {
      <NavLink href="/people" section="people"><Icon name={icons.users}/>"People"</NavLink>
    }
  </nav>
}

// The link is the current one at any address that begins with `section`.
view NavLink(section: Str, count: Int = 0, children: view(), ...a) {
  live is_current = (router.segments().first() else "") == section

  <a aria-current={if @is_current { "page" }} ...>
    children()
    if count > 0 { <span class="badge">"{count}"</span> }
  </a>
}
