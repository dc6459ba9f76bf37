import test_tabs { css }
import server/scenarios { TestClient, anonymous, checkpoint, wait }
import ./account { mailed_code, signed_in }
import ./main { play }
import ./reset
import ./people

// Adds a customer with one person, and returns that person and the customer's id.
pub fn customer_with(office: TestClient, company: Str, name: Str) -> (TestClient, Text) {
  id = office.send(Server.customers.add(company))
  (contact_for(office, id, name), id)
}

pub fn contact_for(office: TestClient, customer_id: Str, name: Str) -> TestClient {
  since = checkpoint()
  office.send(Server.customers.invite(customer_id, name, "{name.lower_ascii()}@example.com"))
  anonymous().send(Server.reset.set_password(mailed_code(name, since), "a-password"))
  signed_in(name)
}

test "the office adds and renames customers, and no two share a name" with scenarios, test_tabs {
  play(() => {
    tab = signed_in("admin").open_tab("/customers")
    expect tab.is_visible("No customers yet")
    for name in ["Nordgrain", "Atlas Cement", "NORDGRAIN "] {
      tab.type("Company name", name)
      tab.click("Add customer")
    }

    expect tab.is_visible("There's already a customer with that name.")
    expect tab.texts(css("article h2")) == ["Atlas Cement", "Nordgrain"]

    tab.click("Rename Atlas Cement")
    tab.type("New name", "Titan Cement")
    tab.click("Save")
    expect tab.texts(css("article h2")) == ["Nordgrain", "Titan Cement"]
  })
}

test "a doubled space doesn't make another name" with scenarios {
  play(() => {
    office = signed_in("admin")
    _ = office.send(Server.customers.add("Atlas Cement"))
    expect office.send(Server.customers.add("Atlas  Cement")) fails e
      and e.message == "There's already a customer with that name."
  })
}

test "the office invites a customer's person, and later disables them" with scenarios, test_tabs {
  play(() => {
    (office, since) = (signed_in("admin"), checkpoint())
    _ = office.send(Server.customers.add("Nordgrain"))
    tab = office.open_tab("/customers")
    tab.click("Invite someone from Nordgrain")
    tab.type("Their name", "Nils")
    tab.type("Their email", "nils@example.com")
    tab.click("Send invitation")
    expect tab.has_text(css("article li"), "nils@example.com") and tab.is_visible("Invited")

    anonymous().send(Server.reset.set_password(mailed_code("nils", since), "a-password"))
    nils = signed_in("nils")
    expect nils.send(Server.customers.list()) fails e and e.kind is :forbidden
    wait(5s)
    tab.click("Manage nils@example.com")
    tab.click("Disable")
    expect nils.send(Server.account.my_name()) fails e and e.kind is :signed_out
  })
}

test "nobody can act for two companies, or for a customer and the office" with scenarios {
  play(() => {
    office = signed_in("admin")
    [atlas, titan] =
      ["Atlas", "Titan"].map(name => office.send(Server.customers.add(name))) else never
    office.send(Server.customers.invite(atlas, "Amir", "amir@example.com"))
    amir_id = copy office.send(Server.customers.list())[0].people[0].id

    expect office.send(Server.customers.invite(titan, "Amir", "Amir@example.com")) fails e
      and e.message.contains("another company")
    expect office.send(Server.people.invite("Amir", "amir@example.com", :staff)) fails e
      and e.message.contains("can't also be in the office")
    expect office.send(Server.people.set_role(amir_id, :staff)) fails e
      and e.message.contains("can't also be in the office")

    office.send(Server.people.withdraw(amir_id))
    office.send(Server.customers.invite(titan, "Amir", "amir@example.com"))
    expect office.send(Server.customers.list()).map(it => it.people.size) == [0, 1]

    // Someone who has joined can't be removed, and so can't be invited for another company.
    _ = contact_for(office, atlas, "Anna")
    anna_id = copy office.send(Server.customers.list())[0].people[0].id
    expect office.send(Server.people.withdraw(anna_id)) fails e and e.code == "in_use"
    expect office.send(Server.customers.invite(titan, "Anna", "anna@example.com")) fails e
      and e.code == "taken"
  })
}

// What typing or pasting can put in a name, and a reader can't see.
table Gap        | text: Str {
  space          | " "
  tab            | "\t"
  no_break_space | "\u{a0}"
}

table Unseen         | text: Str {
  zero_width_space   | "\u{200b}"
  soft_hyphen        | "\u{ad}"
  left_to_right_mark | "\u{200e}"
}

type Gaps = List<Gap> where it.size <= 4
type Unseens = List<Unseen> where it.size <= 4

test "names clash just when they read the same" (
  outside: Gaps,
  between: Gaps,
  unseen: Unseens,
  is_shouted: Bool,
) {
  var db = State {}
  db.customers.put("1", state.Customer { name: "Atlas Cement" })
  (margin, gap) = (outside.map(it => it.text).join(""), between.map(it => it.text).join(""))
  hidden = unseen.map(it => it.text).join("")
  typed: Text = "{margin}At{hidden}las{gap}{hidden}{gap}Cement{hidden}{margin}"
  name = if is_shouted { typed.upper_ascii() } else { typed }
  if between.is_empty() {
    expect check_name_is_free(db, "2", name) succeeds
  } else {
    expect check_name_is_free(db, "2", name) fails _
  }

  expect check_name_is_free(db, "1", name) succeeds
}

test "a Greek name isn't added again in capitals, or without its accents" with scenarios {
  play(() => {
    office = signed_in("admin")
    [atlas, _, nord, _, _] = ["Άτλας", "Ναϊάς", "Nord", "Müller", "Muller"].map(
      name => office.send(Server.customers.add(name))
    ) else never
    refusal = "There's already a customer with that name."
    for twin in ["ΑΤΛΑΣ", "Ατλας", "ΝΑΙΑΣ"] {
      expect office.send(Server.customers.add(twin)) fails e and e.message == refusal
    }

    expect office.send(Server.customers.rename(nord, Edit.of("Nord", "ΑΤΛΑΣ"))) fails e
      and e.message == refusal
    expect office.send(Server.customers.rename(atlas, Edit.of("Άτλας", "ΑΤΛΑΣ"))) == "ΑΤΛΑΣ"
  })
}

// The ways to write each letter that don't make another name. Some have the accent typed after the
// letter, and some are polytonic. The Latin and Cyrillic letters look like the Greek ones.
table Letter  | spellings: Str {
  alpha       | "α Α ά Ά α\u{301} ἄ Ἄ ὰ ᾶ"
  epsilon     | "ε Ε έ Έ ἑ"
  eta         | "η Η ή Ή ῆ"
  iota        | "ι Ι ί Ί ϊ Ϊ ΐ ι\u{308}\u{301} Ι\u{344}"
  omicron     | "ο Ο ό Ό ο\u{200b}\u{301}"
  rho         | "ρ Ρ ῥ"
  sigma       | "σ ς Σ"
  upsilon     | "υ Υ ύ Ύ ϋ Ϋ ΰ"
  omega       | "ω Ω ώ Ώ ῶ"
  a           | "a A"
  a_acute     | "á Á a\u{301}"
  u           | "u U"
  u_umlaut    | "ü Ü u\u{308}"
  cyrillic_e  | "е Е"
  cyrillic_yo | "ё Ё"
}

fn Letter.spelled(self, choice: u8) -> Text {
  ways = @spellings.words().list()
  ways[Int(choice) % ways.size]
}

// One place in two names. The second has `instead` there, if that's given.
data Place { letter: Letter, first_way: u8, second_way: u8, instead: Letter? }
type Places = List<Place> where 1 <= it.size <= 4

fn clash(saved: Str, typed: Str) -> Bool {
  var db = State {}
  db.customers.put("1", state.Customer { name: saved })
  check_name_is_free(db, "2", typed) catch _ { return true }
  false
}

test "names clash just when they have the same letters, however those are written" (
  places: Places,
) {
  saved = places.map(it => it.letter.spelled(it.first_way)).join("")
  typed = places.map(it => (it.instead else it.letter).spelled(it.second_way)).join("")
  expect clash(saved, typed) == places.all(it => (it.instead else it.letter) == it.letter)
}

test "each way to write a letter clashes with just that letter's other ways" {
  (one, other) = (Letter.all[each(0..15)], Letter.all[each(0..15)])
  for saved in one.spellings.words() {
    for typed in other.spellings.words() {
      expect clash("Ατ{saved}ς", "Ατ{typed}ς") == (one == other)
    }
  }
}
