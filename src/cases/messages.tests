// What the report says when messages are lost or late.
import server/scenarios { run_command }
import ../testing/command { expect_report, run_on, with_tool }

with scenarios

test "a station that missed the results is shown with what it believes" {
  text = """
    # The spur is cut before Wind hears the results.
    station Shore reference
    station Island
    station Wind

    link sea1 Shore Island delay=3ms tolerance=100ns
    link sea2 Shore Island out=3.4ms back=3ms tolerance=200ns  # This one is faulty.
    link spur Island Wind delay=150us
    outage spur from=400ms
    """
  with_tool(() => {
    scenarios.write_file("spur.txt", text)
    report = expect_report("missed_results", run_command("spur.txt"))
    expect report.round(1).any(line => line.contains("Wind    suspect (it believes unverifiable)"))
  })
}

test "a link that's too slow for the period is unverifiable, and the report says why" {
  input = """
    station Shore reference
    station Island
    link sea1 Shore Island delay=3ms tolerance=100ns
    link sea2 Shore Island delay=3ms tolerance=200ns
    link satellite Shore Island delay=600ms
    protect hvdc Shore Island limit=1us
    """
  report = expect_report("slow_link", run_on(input))
  expect report.round(1).has("satellite  didn't answer")
  expect report.round(1).has("Some messages came too late. Try a longer period.")
}
