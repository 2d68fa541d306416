import test_tabs { css }
import unicode
import server/scenarios
import ./account { joined, signed_in }
import ./helpers { add_company }
import ./main { play }

with scenarios

test "an archivist adds companies, which are listed by name" with test_tabs {
  play(() => {
    archivist = signed_in("admin")
    tab = archivist.open_tab("/companies")
    expect tab.is_visible("No companies yet. Add the first one.")
    _ = add_company(archivist, "Borealis", 20)
    tab.click("Add a company")
    tab.type("Name", "Aurora")
    tab.type("City", "Oslo")
    tab.type("Weight", "0")
    tab.click("Add company")
    expect tab.is_visible("Choose a weight from 1 to 1,000.")
    tab.type("Weight", "30")
    tab.click("Add company")
    expect tab.texts(css("h1")) == ["Aurora"]
    tab.click("Companies")
    expect tab.texts(css("tbody td"))
      == ["Aurora", "Oslo", "None yet", "30", "Borealis", "", "None yet", "20"]
  })
}

test "an edit doesn't overwrite another archivist's unseen" with test_tabs {
  play(() => {
    archivist = signed_in("admin")
    id = add_company(archivist, "Aurora", 30)
    as_it_was = archivist.send(Server.companies.one(id))
    tab = archivist.open_tab("/companies/{id}")
    tab.click("Edit")
    tab.type("Weight", "45")
    tab.click("Save")
    expect tab.is_visible("Weight 45")

    late_edit = Edit.of(as_it_was, CompanyDetails { ..as_it_was, weight: 31 })
    expect archivist.send(Server.companies.update(id, late_edit)) fails e
      and e.code == "changed_elsewhere"
  })
}

test "two companies can't have the same name, however it's spelled" {
  play(() => {
    archivist = signed_in("admin")
    _ = add_company(archivist, "Aurora Ballet", 30)
    expect add_company(archivist, " aurora  BALLET", 5) fails e
      and e.message == "There's already a company with that name."
  })
}

test "a member can't list or add companies" {
  play(() => {
    ann = joined("ann")
    expect ann.send(Server.companies.list()) fails e and e.kind is :forbidden
    expect add_company(ann, "Aurora", 1) fails e and e.kind is :forbidden
  })
}

test "a name that's pasted with a no-break space isn't a second company" {
  play(() => {
    archivist = signed_in("admin")
    _ = add_company(archivist, "Ballet Nord", 30)
    expect add_company(archivist, "Ballet\u{a0}Nord", 30) fails e
      and e.message == "There's already a company with that name."
  })
}

fn key_of(name: Name) -> Text { Company { name, city: "", weight: 1 }.name_key() }

test "no kind of space, and no invisible character, tells two names apart" {
  for code in 0..0x20000 {
    c = Char.of(code) else continue
    if unicode.is_default_ignorable(c) {
      expect key_of("{c}Ope{c}\u{301}ra {c} Nord{c}") == key_of("Opéra Nord")
    } else if c.is_space() {
      expect key_of("{c}Opéra{c}Nord{c}{c}") == key_of("Opéra Nord")
    } else {
      expect key_of("Opéra{c}Nord") != key_of("Opéra Nord")
      expect key_of("Opéra{c}Nord") != key_of("OpéraNord")
    }
  }
}
