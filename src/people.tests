import calls { Edit }
import test_tabs { open_tab }
import server/scenarios { TestClient, anonymous, checkpoint, start }
import ./account { UserName, mailed_code, signed_in }
import ./main { play }
import ./people
import ./reset
import ./roles { Role }

// Returns someone whom the admin has invited, and their account's id.
pub fn invited(name: Str, role: Role = :machinist) -> (TestClient, Text) {
  (admin, since) = (signed_in("admin"), checkpoint())
  admin.send(Server.people.invite(name, "{name}@example.com", role))
  anonymous().send(Server.reset.set_password(mailed_code(name, since), "a-password"))
  (signed_in(name), id_of(admin, name))
}

fn id_of(staff: TestClient, name: Str) -> Text {
  everyone = staff.send(Server.people.list())
  copy (everyone.first_where(it => it.email == "{name}@example.com") else panic("not listed")).id
}

test "an admin invites someone as a foreman, demotes them, and disables them"
    with scenarios, test_tabs {
  play(() => {
    (office, since) = (signed_in("admin").open_tab("/account"), checkpoint())
    office.click("People")
    office.type("Their name", "ann")
    office.type("Their email", "ann@example.com")
    office.type("Their role", "foreman")
    office.click("Invite")
    anonymous().send(Server.reset.set_password(mailed_code("ann", since), "a-password"))

    ann = signed_in("ann")
    expect ann.send(Server.people.list()).size == 2
    office.click("Make ann@example.com machinist")
    expect ann.send(Server.people.list()) fails e and e.kind is :forbidden
    office.click("Disable ann@example.com")
    expect ann.send(Server.people.list()) fails e and e.kind is :signed_out
  })
}

test "a foreman can't give a role, or change their equals or an admin" with scenarios {
  play(() => {
    ((ann, _), _) = (invited("ann", :foreman), invited("bo", :foreman))
    inviting = Server.people.invite("cy", "cy@example.com", :foreman)
    expect ann.send(inviting) fails e and e.kind is :forbidden
    for person in ann.send(Server.people.list()) {
      expect ann.send(Server.people.set_disabled(person.id, true)) fails e and e.kind is :forbidden
    }
  })
}

test "a foreman invites a machinist, disables them and lets them back in" with scenarios {
  play(() => {
    ((dale, _), since) = (invited("dale", :foreman), checkpoint())
    dale.send(Server.people.invite("ann", "ann@example.com", :machinist))
    anonymous().send(Server.reset.set_password(mailed_code("ann", since), "a-password"))
    ann = signed_in("ann")
    dale.send(Server.people.set_disabled(id_of(dale, "ann"), true))
    expect ann.send(Server.account.my_name()) fails e and e.kind is :signed_out
    dale.send(Server.people.set_disabled(id_of(dale, "ann"), false))
    expect signed_in("ann").send(Server.account.my_name()) == "ann"
  })
}

test "a withdrawn invitation lets nobody in" with scenarios {
  play(() => {
    ((dale, _), since) = (invited("dale", :foreman), checkpoint())
    dale.send(Server.people.invite("ann", "ann@example.com", :machinist))
    code = mailed_code("ann", since)
    dale.send(Server.people.withdraw(id_of(dale, "ann")))
    expect anonymous().send(Server.reset.set_password(code, "a-password")) fails e
      and e.kind is :invalid
    expect not dale.send(Server.people.list()).any(it => it.email == "ann@example.com")
  })
}

test "someone who has joined can't be deleted as an invitation, even once they've left"
    with scenarios {
  play(() => {
    ((_, ann_id), admin) = (invited("ann"), signed_in("admin"))
    for is_disabled in [false, true] {
      admin.send(Server.people.set_disabled(ann_id, is_disabled))
      before = admin.send(Server.people.list())
      expect admin.send(Server.people.withdraw(ann_id)) fails e and e.kind is :invalid
      expect admin.send(Server.people.list()) == before
    }
  })
}

test "a foreman can't demote or rename an admin by inviting them again" with scenarios {
  play(() => {
    ((dale, _), admin) = (invited("dale", :foreman), signed_in("admin"))
    admin.send(Server.people.invite("cy", "cy@example.com", :admin))
    before = admin.send(Server.people.list())
    for email in ["cy@example.com", "admin@example.com"] {
      expect dale.send(Server.people.invite("Nobody", email, :machinist)) fails _
    }

    expect admin.send(Server.people.list()) == before
  })
}

test "an admin can disable another, even the first, but not themselves" with scenarios {
  play(() => {
    ((ann, ann_id), first) = (invited("ann", :admin), signed_in("admin"))
    ann.send(Server.people.set_disabled(id_of(ann, "admin"), true))
    expect first.send(Server.people.list()) fails e and e.kind is :signed_out
    expect ann.send(Server.people.set_disabled(ann_id, true)) fails e and e.kind is :forbidden
  })
}

// ## A new ADMIN_EMAIL

fn rename(who: TestClient, name: UserName) {
  _ = who.send(Server.account.rename(Edit.of(who.send(Server.account.my_name()), name)))
}

test "a new ADMIN_EMAIL adds an admin while the first is still named Admin" with scenarios {
  play(() => {
    (first, (ann, _)) = (signed_in("admin"), invited("ann"))
    start(["ADMIN_EMAIL=new@example.com"])
    second = signed_in("new")
    expect second.send(Server.account.my_name()) == "Admin 2"
    second.send(Server.people.set_disabled(id_of(second, "admin"), true))
    expect first.send(Server.people.list()) fails e and e.kind is :signed_out

    everyone = second.send(Server.people.list())
    start(["ADMIN_EMAIL=new@example.com"])
    expect second.send(Server.people.list()) == everyone

    rename(ann, "admin 3")
    start(["ADMIN_EMAIL=third@example.com"])
    expect signed_in("third").send(Server.account.my_name()) == "Admin 4"
    for taken in [UserName("Admin"), "Admin 2"] {
      expect rename(ann, taken) fails e and e.message.contains("Someone else here has that name")
    }
  })
}

type AdminNumber = Int where 1 <= it <= 4
type Spelling = plain | capitals | spaced | near_miss

// Someone who is invited under an admin's name, or nearly. Two may get the same one.
data Namesake { number: AdminNumber, spelling: Spelling, is_disabled: Bool }

fn admin_name(number: Int) -> Text {
  if number == 1 { "Admin" } else { "Admin {number}" }
}

fn Namesake.name(self) -> Text {
  usual = admin_name(@number)
  match @spelling {
    :plain => usual
    :capitals => usual.upper_ascii()
    :spaced => " {usual.replace(" ", "\u{a0} ")}\u{200b}"
    :near_miss => "Admin 0{@number}"
  }
}

test "whatever names people have, a new admin gets the first free one, and nobody else changes" (
  namesakes: [Namesake; 3],
  is_first_renamed: Bool,
) with scenarios {
  play(() => {
    first = signed_in("admin")
    var taken: List<Int> = [1]
    if is_first_renamed {
      rename(first, "Dale")
      taken = []
    }

    for index, namesake in namesakes {
      first.send(Server.people.invite(namesake.name(), "{index}@example.com", :machinist))
      if namesake.is_disabled {
        first.send(Server.people.set_disabled(id_of(first, "{index}"), true))
      }

      if namesake.spelling is not :near_miss { taken.push(namesake.number) }
    }

    before = first.send(Server.people.list())
    start(["ADMIN_EMAIL=new@example.com"])
    after = first.send(Server.people.list())
    expect after.filter(it => it.email != "new@example.com") == before

    free = [1, 2, 3, 4, 5].filter(number => not taken.has(number))
    expect after.filter(it => it.email == "new@example.com").map(it => (it.name, it.role))
      == [(admin_name(free[0]), :admin)]
    expect signed_in("new").send(Server.account.is_admin())
  })
}
