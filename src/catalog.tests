import test_tabs { css }
import server/scenarios
import ./main { play }
import ./managers { add_manager }
import ./statement { busy_archive }

with scenarios

test "the chart shows each company's net cost after each joining" with test_tabs {
  play(() => {
    archive = busy_archive()
    tab = archive.archivist.open_tab("/scores/{archive.giselle}")
    expect tab.texts(css(".stages strong")) == ["Aurora", "Borealis", "Cygnet"]
    expect tab.texts(css(".stages .bar span")) == [
      "$60,000.00",
      "$36,000.00", "$24,000.00",
      "$30,000.00", "$20,000.00", "$10,000.00",
    ]

    last = css(".stages li:last-child .share-2")
    expect tab.attribute(last, "aria-label") == "Borealis: $20,000.00"
    expect tab.attribute(last, "style")?.contains("33.33%") == true
  })
}

test "a manager sees what the next company would pay, and what they'd get back" with test_tabs {
  play(() => {
    archive = busy_archive()
    bo = add_manager(archive.archivist, "bo", archive.borealis)
    tab = bo.open_tab("/scores/{archive.giselle}")
    tab.type("The next company's weight", "10")
    expect tab.is_visible("It would pay $8,571.45, and you would get back $2,857.15.")
    expect tab.texts(css(".what-if .bar span"))
      == ["$25,714.28", "$17,142.85", "$8,571.42", "$8,571.45"]
  })
}
