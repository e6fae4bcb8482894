// Scenes get their users from `joined` and `signed_in`, and from people.tests.
import test_tabs { BrowserTab, css, open_tab }
import server/scenarios { Checkpoint, TestClient, anonymous, as_user, becomes_true, last_as_reply }
import ./main { play }
import ./people
import ./people { invited }

// Returns a machinist who has accepted an invitation.
pub fn joined(name: Str) -> TestClient { invited(name).0 }

// Returns the code in the newest mail to them, which starts with a link that ends in it.
pub fn mailed_code(name: Str, since: Checkpoint) -> Text {
  to_them: Text = "MAIL {name.lower_ascii()}@example.com"
  expect becomes_true(20s, () => not since.outgoing_calls(to_them).is_empty())
  line = copy last_as_reply(since.outgoing_calls(to_them)).body.lines()[0]
  Text(line.cut('#').1 else panic("the link has a code"))
}

// The settings in `play` add an admin, who is `signed_in("admin")`.
pub fn signed_in(name: Str) -> TestClient {
  signing_in = Server.account.sign_in("{name}@example.com", "a-password")
  as_user(name).with_login(anonymous().post_call(signing_in))
}

pub fn sign_in_by_form(tab: BrowserTab, name: Str, password: Str) {
  tab.type("Email", "{name}@example.com")
  tab.type("Password", password)
  tab.click("Sign in")
}

test "signing in takes the right password, which its owner can change" with scenarios, test_tabs {
  play(() => {
    (_, tab) = (joined("ann"), open_tab("/"))
    sign_in_by_form(tab, "ann", "a-wrong-one")
    expect tab.is_visible("Those details don't match an account.")
    sign_in_by_form(tab, "ann", "a-password")
    tab.visit("/account")
    tab.type("Current password", "a-password")
    tab.type("New password", "another-password")
    tab.click("Change password")
    expect tab.is_visible("Your password has been changed.")
  })
}

test "a visitor is only offered a sign-in, and a request to join is refused"
    with scenarios, test_tabs {
  play(() => {
    tab = open_tab("/")
    expect tab.texts(css("button, a")) == ["Sign in", "Forgot your password?"]
    expect tab.is_visible("New here? Ask your foreman for an invitation.")

    admin = signed_in("admin")
    before = admin.send(Server.people.list())
    code: Text? = each(none, some(""), some("123456"))
    expect anonymous().send(Server.account.join("bo", "bo@example.com", "a-password", code)) fails e
      and e.kind is :forbidden
      and e.message == "You need an invitation to join."
    expect admin.send(Server.people.list()) == before
    expect anonymous().send(Server.account.sign_in("bo@example.com", "a-password")) fails _
  })
}

test "someone changes the name that the shop sees, but not to a blank" with scenarios, test_tabs {
  play(() => {
    ann = joined("ann")
    tab = ann.open_tab("/account")
    tab.type("Your name", " ")
    tab.click("Change name")
    expect tab.is_visible("Enter a name of up to 100 characters.")
    tab.type("Your name", "Ann Kowalski")
    tab.click("Change name")
    expect ann.send(Server.account.my_name()) == "Ann Kowalski"
  })
}

test "a machinist can't sign their ratings with someone else's name" with scenarios, test_tabs {
  play(() => {
    (ann, _) = (joined("ann"), invited("dale", :foreman))
    tab = ann.open_tab("/account")
    tab.type("Your name", each("dale", " DALE\u{200b}"))
    tab.click("Change name")
    expect ann.send(Server.account.my_name()) == "ann"
    expect tab.is_visible("Someone else here has that name. Add a surname or an initial.")
  })
}

test "two people who were invited under one name can each keep it or change it" with scenarios {
  play(() => {
    (ann, admin) = (joined("ann"), signed_in("admin"))
    admin.send(Server.people.invite("ann", "another@example.com", :machinist))
    for (from, to) in [("ann", "Ann"), ("Ann", "Ann K")] {
      expect ann.send(Server.account.rename(Edit.of(UserName(from), UserName(to)))) == to
    }
  })
}
