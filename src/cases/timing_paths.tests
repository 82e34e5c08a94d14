// How a station chooses between paths that it trusts alike.
import server/scenarios
import ../testing/command { expect_report, run_on, tied_routes }

with scenarios

test "of two paths with equal totals, a station takes the one with fewer hops" {
  report = expect_report("tied_paths", run_on(tied_routes))
  expect report.round(1).has("S  checked  true bias 0s     S -a- A -b- B -c- R")
}

test "a path that totals 300ns beats a shorter one that totals 303ns" {
  input = tied_routes + "link d S R delay=1ms tolerance=303ns"
  report = expect_report("nearly_tied_paths", run_on(input))
  expect report.round(1).has("S  checked  true bias 0s     S -a- A -b- B -c- R")
}

test "a tie between paths isn't broken anew in each round" {
  input = """
    run until=30s
    station A reference drift-bound=2ppm
    station B drift-bound=2ppm
    station C drift-bound=2ppm
    station D drift-bound=2ppm
    link ab A B delay=1ms jitter=200ns
    link bc B C delay=1ms jitter=200ns
    link cd C D delay=1ms jitter=200ns
    link da D A delay=1ms jitter=200ns
    """
  expect run_on(input).stdout.count("Round") == 1
}
