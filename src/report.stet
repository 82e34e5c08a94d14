// Words a round's outcome for the person who runs the simulation.
import unicode
import ./findings { Findings }
import ./probe { LinkId, Loop, StationId }
import ./protection { Reason, Status }
import ./scenario { Pair, Scenario }
import ./simulation { Round }
import ./suspects { Group }
import ./timing { TimingPath }
import ./topology { Link, Topology }
import ./units { show_time }

pub type Reporter { scenario: read Scenario, as_built: Topology }

pub fn Reporter.new(scenario: read Scenario) -> Reporter {
  links = List.filled_by(scenario.fibers.size, id => Link { id, ends: scenario.fibers[id].ends })

  Reporter { scenario, as_built: Topology.new(scenario.sites.size, links) }
}

// The gist is the part of the text that jitter and drift normally leave alone, which is all but the
// pairs' times.
pub data Conclusions { text: Text, gist: Text }

pub fn Reporter.conclusions(self, round: Round, statuses: [Status]) -> Conclusions {
  warning = if round.was_rushed {
    "  Some messages came too late. Try a longer period.\n"
  } else {
    ""
  }

  sections = section("Suspect links", round.findings.groups.map(group => [@group_text(group)]))
    + section("Unverifiable links", @unverifiable_rows(round))
    + @caught_line(round)
    + section("Timing paths to {@scenario.sites[@scenario.reference].name}", @path_rows(round))
  Conclusions {
    text: sections + @protection_lines(round, statuses, shows_times: true) + warning,
    gist: sections + @protection_lines(round, statuses, shows_times: false) + warning,
  }
}

// Lists every loop, or else just the shortest flagged one through each group of suspects.
pub fn Reporter.evidence(self, found: Findings, lists_all: Bool) -> Text {
  flagged = found.loops.filter(each => each.is_flagged())
  shown = if lists_all { found.loops } else { shortest_through_each(flagged, found.groups) }
  rows: List<List<Text>> = shown.map(each => [
    if each.is_flagged() { "flagged" } else { "passed" },
    "total {show_time(each.total)}",
    "allowance {show_time(each.allowance)}",
    @route_text(each.origin, each.hops.map(hop => hop.link)),
  ])
  part = if 0 < shown.size < flagged.size { ", including" } else { "" }
  "  Loops: {found.loops.size} probed, {flagged.size} flagged{part}\n" + indented(rows)
}

fn shortest_through_each(flagged: [Frozen<Loop>], groups: [Group]) -> List<Frozen<Loop>> {
  shortest_first = flagged.sorted_by(each => each.hops.size)
  var chosen = List<Frozen<Loop>>()
  for group in groups {
    shortest = shortest_first.first_where(each => group.links.any(link => each.crosses(link)))
    if shortest is some(each) { chosen.push_unique(each) }
  }

  chosen
}

fn Reporter.names_of(self, links: [LinkId]) -> Text {
  links.map(link => @scenario.fibers[link].name).join(", ")
}

fn Reporter.group_text(self, group: Group) -> Text {
  names = @names_of(group.links)
  faults = group.faults else return "any of {names} (too many faults to narrow down)"
  if group.links.size == 1 { names } else { "at least {faults} of {names} (can't be told apart)" }
}

fn Reporter.unverifiable_rows(self, round: Round) -> List<List<Text>> {
  var rows = List<List<Text>>()
  for link, fiber in @scenario.fibers {
    if round.findings.verdict(link) != :unverifiable { continue }
    rows.push([
      fiber.name,
      why_unverifiable(@as_built.has_loop_through(link), round.is_measured[link]),
    ])
  }

  rows
}

table why_unverifiable(is_on_loop: Bool, is_measured: Bool) -> Str {
  false | true  => "on no loop"
  false | false => "on no loop, and didn't answer"
  true  | false => "didn't answer"
  true  | true  => "no probe got around any of its loops"
}

fn Reporter.caught_line(self, round: Round) -> Text {
  links = round.caught_earlier()
  if links.is_empty() { "" } else { "  Caught earlier: {@names_of(links)}\n" }
}

fn Reporter.path_rows(self, round: Round) -> List<List<Text>> {
  var rows = List<List<Text>>()
  for id, site in @scenario.sites {
    match round.decisions[id] {
      none => rows.push([site.name, "down"])
      some(_) if id == @scenario.reference => {}
      some(decision) => rows.push(match decision.path {
        none => [site.name, "no path"]
        some(path) => [
          site.name,
          trust_text(path, round.findings),
          "true bias {show_time(@scenario.bias_along(id, path.links, round.start))}",
          @route_text(id, path.links),
        ]
      })
    }
  }

  rows
}

// An outage can keep results from a station, and then its own verdict may not be the best one.
fn trust_text(path: TimingPath, pooled: Findings) -> Text {
  verdict = pooled.verdict_on_path(path.links)
  if verdict == path.verdict {
    verdict.name
  } else {
    "{verdict.name} (it believes {path.verdict.name})"
  }
}

fn Reporter.protection_lines(self, round: Round, statuses: [Status], shows_times: Bool) -> Text {
  var lines = ""
  for at, pair in @scenario.pairs {
    status = statuses[at]
    times = if shows_times { times_text(pair, status, round) } else { "" }
    decision = match status {
      :run(_) => "run{times}"
      :holdover(_, reason) => "holdover{times} ({@reason_text(reason, shows_times)})"
      :blocked(reason) => "blocked ({@reason_text(reason, shows_times)})"
    }

    lines.add("  Protection {pair.name}: {decision}\n")
  }

  lines
}

fn times_text(pair: Pair, status: Status, round: Round) -> Text {
  held = status.held() else return ""
  error = round.final_leads[pair.ends.1] - round.final_leads[pair.ends.0] - held.offset
  ", bound {show_time(held.bound)}, true error {show_time(error)}"
}

fn Reporter.reason_text(self, reason: Reason, shows_times: Bool) -> Text {
  match reason {
    :no_bound(:down(station)) => "{@scenario.sites[station].name} is down"
    :no_bound(:no_path(station)) => "{@scenario.sites[station].name} has no path"
    :no_bound(:unverifiable(link)) => "{@scenario.fibers[link].name} is unverifiable"
    :no_bound(:no_witness(cable)) => "no witness for {cable}"
    :over_limit(bound) =>
      "bound would be {if shows_times { show_time(bound) } else { "too large" }}"
  }
}

// Such as "A -cable- B -spur- C".
fn Reporter.route_text(self, start: StationId, links: [LinkId]) -> Text {
  var text = @scenario.sites[start].name
  for crossing in @scenario.crossings(start, links) {
    text.add(" -{@scenario.fibers[crossing.link].name}- {@scenario.sites[crossing.to].name}")
  }

  text
}

fn section(title: Str, rows: [List<Text>]) -> Text {
  if rows.is_empty() { "  {title}: none\n" } else { "  {title}:\n" + indented(rows) }
}

fn indented(rows: [List<Text>]) -> Text {
  unicode.format_table(rows, []).lines().map(line => "    {line}\n").join("")
}
