import test_tabs { css }
import server/scenarios
import ./account { signed_in }
import ./ids { ada, reach }
import ./main { play }
import ./sample_lab { busy_lab }

test "every result stays listed, with what has become of it" with scenarios, test_tabs {
  play(() => {
    expect signed_in("lead").open_tab("/runs").is_visible("Nobody has run a test yet.")
    tab = busy_lab().open_tab("/runs")
    statuses = css("tbody .badge")
    expect tab.texts(css("tbody tr > :nth-child(3)"))
      == ["Fail", "Fail", "Pass", "Pass", "Pass", "Pass", "Pass"]
    expect tab.texts(statuses) == [
      "Withdrawn", "Failed", "Superseded", "Out of date", "Superseded", "Pass stands",
      "Out of date",
    ]

    tab.visit("/runs?filter=robot:{ada},test:{reach}")
    expect tab.texts(statuses) == ["Failed", "Superseded"]
    tab.visit("/runs?page=2&page_size=5")
    expect tab.texts(statuses) == ["Pass stands", "Out of date"]
  })
}
