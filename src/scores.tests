import test_tabs { css }
import server/scenarios { anonymous }
import ./account { joined, signed_in }
import ./catalog
import ./helpers { add_company, add_manager, add_score, day, titled }
import ./main { play }

with scenarios

test "an archivist enters a score, and is told about a mistake" with test_tabs {
  play(() => {
    archivist = signed_in("admin")
    tab = archivist.open_tab("/scores")
    expect tab.is_visible("No scores have been entered yet.")
    tab.click("Enter a score")
    expect tab.is_visible("First add the company that paid for the notation.")

    _ = add_company(archivist, "Aurora", 30)
    tab.reload()
    tab.type("Title", "Giselle")
    tab.type("Notation", "Labanotation")
    tab.type("First company", "Aurora (weight 30)")
    tab.type("Cost in dollars", "60.000")
    tab.click("Add score")
    expect tab.texts(css(".field .field-error"))
      == ["Enter from $1 to $10,000,000, as in 48,000.00."]
    tab.type("Cost in dollars", "60,000")
    tab.type("Paid on", "2027-03-02")
    tab.click("Add score")
    expect tab.is_visible("That date hasn't come yet.")
    tab.type("Paid on", "2027-03-01")
    tab.click("Add score")

    expect tab.texts(css("tbody td"))
      == ["1", "Aurora", "Mar 1, 2027", "30", "$60,000.00", "$0.00", "$0.00", "$60,000.00"]
    tab.visit("/scores")
    expect tab.texts(css(".catalog h2")) == ["Giselle"] and tab.is_visible("Labanotation")
    expect tab.texts(css(".catalog dd")) == ["$60,000.00", "1 company"]
  })
}

test "any member can search the catalog, but can't add to it" with test_tabs {
  play(() => {
    (archivist, ann) = (signed_in("admin"), joined("ann"))
    aurora = add_company(archivist, "Aurora", 30)
    _ = add_score(archivist, "Giselle", "100", aurora)
    _ = add_score(archivist, "Coppélia", "200", aurora)
    tab = ann.open_tab("/scores")
    expect tab.texts(css(".catalog h2")) == ["Coppélia", "Giselle"]
    tab.type("Search", "benesh coppelia")
    expect tab.texts(css(".catalog h2")) == ["Coppélia"]
    tab.type("Search", "swan")
    expect tab.is_visible("No score matches that.")

    expect not tab.is_visible("Enter a score")
    expect add_score(ann, "Raymonda", "100", aurora) fails e and e.kind is :forbidden
    expect anonymous().send(Server.catalog.list()) fails e and e.kind is :signed_out
  })
}

test "a score needs a real company and a likely year" {
  play(() => {
    archivist = signed_in("admin")
    expect add_score(archivist, "Giselle", "100", "nobody") fails e
      and e.message == "Choose one of the companies."
    aurora = add_company(archivist, "Aurora", 30)
    expect archivist.send(
      Server.scores.add(titled("Giselle"), "100", aurora, day("0027-01-01"))
    ) fails e and e.message == "Check the year of that date."
  })
}

test "an archivist corrects a score's title, and then deletes it" with test_tabs {
  play(() => {
    archivist = signed_in("admin")
    id = add_score(archivist, "Gisele", "100", add_company(archivist, "Aurora", 30))
    tab = archivist.open_tab("/scores/{id}")
    tab.click("Edit")
    tab.type("Title", "Giselle")
    tab.click("Save")
    expect tab.texts(css("h1")) == ["Giselle"]

    tab.click("Delete")
    tab.click("Delete score")
    expect tab.address() == "/scores" and tab.is_visible("No scores have been entered yet.")
    tab.visit("/scores/{id}")
    expect tab.is_visible("That score isn't in the catalog.")
  })
}

test "only a company that holds a score reads its ledger, and it can't edit it" with test_tabs {
  play(() => {
    archivist = signed_in("admin")
    aurora = add_company(archivist, "Aurora", 30)
    id = add_score(archivist, "Giselle", "100", aurora)
    ann = add_manager(archivist, "ann", aurora)
    bo = add_manager(archivist, "bo", add_company(archivist, "Borealis", 20))
    expect bo.send(Server.catalog.one(id)).holders.is_empty()
    expect not bo.open_tab("/scores/{id}").screen().contains("Aurora")

    tab = ann.open_tab("/scores/{id}")
    expect tab.has_text(css("tbody"), "Aurora")
    expect not tab.is_visible("Edit") and not tab.is_visible("Delete")
    expect ann.send(Server.scores.delete(id)) fails e and e.kind is :forbidden
    renaming = Server.scores.update(id, Edit.of(titled("Giselle"), titled("Mine")))
    expect ann.send(renaming) fails e and e.kind is :forbidden
  })
}
