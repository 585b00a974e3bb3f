// The example in README.md, step by step.
import test_tabs { css, open_tab }
import server/scenarios
import ../helpers { answer, sign_in_by_form }
import ../main { play }

with scenarios, test_tabs

test "a new superintendent goes from an empty board to a wash and its answer" {
  play(() => {
    tab = open_tab("/")
    sign_in_by_form(tab, "admin", "a-password")
    expect tab.is_visible("No machines have been listed yet.")

    for step in ["List the machines", "Add a machine", "Add"] { tab.click(step) }
    for step in ["Add a machine", "Dryer", "Add"] { tab.click(step) }
    tab.click("Board")
    expect answer(tab) == ["Yes", "Dryer 1 is empty, and no wash ahead of yours needs it."]

    for step in ["Start a wash", "Start the timer"] { tab.click(step) }
    expect tab.texts(css(".yours"))
      == ["Your load · Washer 1: Dryer 1 should be free at 9:30 AM, when this wash ends."]
    expect answer(tab)[0] == "Not until 10:15 AM"
  })
}
