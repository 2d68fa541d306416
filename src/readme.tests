// The example in README.md, a press at a time. Change the two together.
import test_tabs { css, open_tab }
import server/scenarios
import ./account { sign_in_by_form }
import ./main { play }

test "the README's example runs as shown" with scenarios, test_tabs {
  play(() => {
    tab = open_tab("/")
    sign_in_by_form(tab, "admin", "a-password")
    for (name, weight) in [("Alder", "30"), ("Birch", "10"), ("Cedar", "20")] {
      tab.click("Companies")
      tab.click("Add a company")
      tab.type("Name", name)
      tab.type("Weight", weight)
      tab.click("Add company")
    }

    tab.click("Scores")
    tab.click("Enter a score")
    tab.type("Title", "Giselle")
    tab.type("First company", "Alder (weight 30)")
    tab.type("Cost in dollars", "60,000")
    tab.click("Add score")

    latecomers = [("Birch (weight 10)", "$15,000.00"), ("Cedar (weight 20)", "$20,000.00")]
    for (company, price) in latecomers {
      tab.click("Record a latecomer")
      tab.type(css("select"), company)
      tab.click("Work out its price")
      tab.click("It has agreed to join at {price}, outside this app")
      tab.click("Record at {price}")
    }

    expect tab.texts(css("td:nth-child(2), td:nth-child(n+5)")) == [
      "Alder", "$60,000.00", "$0.00", "$30,000.00", "$30,000.00",
      "Birch", "$15,000.00", "$15,000.00", "$5,000.00", "$10,000.00",
      "Cedar", "$20,000.00", "$20,000.00", "$0.00", "$20,000.00",
    ]

    tab.click("Receipts")
    tab.click("Birch in Giselle")
    expect tab.value("Amount received") == "$15,000.00"
    tab.click("Record receipt")

    tab.click("Payouts")
    expect tab.texts(css(".payees h2, .payees .amount")) == ["Alder", "$15,000.00"]
    tab.click(css("button", text: "Mark as paid"))
    tab.click("Yes, it's sent")

    tab.click("Desk")
    expect tab.texts(css(".stats dt + dd")) == ["1", "$20,000.00", "$0.00", "$0.00"]
  })
}
