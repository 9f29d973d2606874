// Says what went in the frame, how it compares, who's at risk, and why each other link was left
// out.
import ./exposure { Exposure, count_cut_off }
import ./frame
import ./internet
import ./network { Link, Quality }
import ./plan { Plan }
import ./settings { Settings }
import ./skeleton
import ./survey { Survey }
import ./tally { Tally, max_named }
import ./weak_points { WeakPoint, WeakPoints }

// `old_map` is what the old writer would have sent at the same limit.
pub fn describe(survey: Survey, plan: Plan, old_map: [Link], settings: Settings) -> Text {
  proved require network.repeats_no_pair(plan.map) and network.repeats_no_pair(old_map)
  proved require every link in plan.omitted { not plan.map.has(link) }
  claim omissions.calls.size == 1
  claim any omissions(_, given) returned text { given == plan and result.ends_with(text) }
  claim if settings.gateways.is_empty() {
    risks never called
  } else {
    any risks(surveyed, chosen, given) returned text {
      surveyed.links == survey.links
        and chosen == plan
        and given == settings.gateways
        and any omissions(_, _) returned rest { result.ends_with(text + "\n" + rest) }
    }
  }

  // The counts of poor links come straight after the headline, and only if they were asked for.
  claim if settings.poor_below is some(quality) {
    any poor_counts(map, links, given) returned line {
      map == plan.map
        and links == survey.links
        and given == quality
        and any headline(_) returned first { result.starts_with(first + line) }
    }
  } else {
    poor_counts never called
  }

  var text = headline(plan)
  if settings.poor_below is some(quality) { text.add(poor_counts(plan.map, survey.links, quality)) }

  text.add("\n" + row("", "links", "separate parts", "single points of failure"))
  text.add(measure("Survey", survey.links, plan.skeleton, survey.node_count()))
  text.add(measure("This map", plan.map, skeleton.find(plan.map), survey.node_count()))
  text.add(measure("Old writer", old_map, skeleton.find(old_map), survey.node_count()))
  if not settings.gateways.is_empty() { text.add("\n" + risks(survey, plan, settings.gateways)) }
  text + "\n" + omissions(survey, plan)
}

fn headline(plan: Plan) -> Text {
  spare_count = plan.map.size - plan.skeleton.size - plan.bypasses.size
  var text = "Wrote {frame.size_for(plan.map.size)} bytes: "
  text.add("{plan.skeleton.size.with_noun("skeleton link")}, ")
  text.add("{plan.bypasses.size.with_noun("bypass", "bypasses")} and ")
  text + "{spare_count.with_noun("spare")}.\n"
}

fn poor_counts(map: [Link], survey_links: [Link], poor_below: Quality) -> Text {
  spec poor_in_map = map.count(link => link.quality < poor_below)
  spec poor_in_survey = survey_links.count(link => link.quality < poor_below)
  claim result
    == "Below quality {poor_below}: {poor_in_map} in this map, {poor_in_survey} in the survey.\n"

  in_map = map.count(link => link.quality < poor_below)
  in_survey = survey_links.count(link => link.quality < poor_below)
  "Below quality {poor_below}: {in_map} in this map, {in_survey} in the survey.\n"
}

fn row(title: Str, links: Str, parts: Str, weak: Str) -> Text {
  "{title.pad_end(10)}{links.pad_start(8)}{parts.pad_start(16)}{weak.pad_start(26)}\n"
}

fn measure(title: Str, map: [Link], its_skeleton: [Link], node_count: Size) -> Text {
  proved require network.repeats_no_pair(map)

  // Each node starts as a part of its own, and each link of a skeleton joins two parts.
  parts = node_count - its_skeleton.size
  row(title, "{map.size}", "{parts}", "{WeakPoints.of(map).count()}")
}

fn risks(survey: Survey, plan: Plan, gateways: [u16]) -> Text {
  proved require network.repeats_no_pair(plan.map)

  // Each failure that cuts off a node in the map gets one entry, and no other failure gets any.
  claim any worst_first(_, _) returned failures {
    risk.calls.size == failures.size
      and failures.all_distinct(failure => failure)
      and every failure: WeakPoint {
        failures.has(failure) == (count_cut_off(failure, plan.map, gateways) > 0)
      }
  }

  // It's written from the true counts, and only names nodes that are cut off.
  claim before risk(_, failure, cut_off, count_in_survey) {
    (last worst_first(_, _) returned failures and failures.get(risk.calls.size) == failure)
      and cut_off.count == count_cut_off(failure, plan.map, gateways)
      and count_in_survey == count_cut_off(failure, survey.links, gateways)
      and every node in cut_off.lowest { exposure.cuts_off(failure, node, plan.map, gateways) }
  }

  claim before suggestion(limit) { limit == frame.size_for(plan.matching_size) }

  in_map = Exposure.of(plan.map, gateways)
  in_survey = Exposure.of(survey.links, gateways)
  var text = "Exposure: {in_map.total()} in this map, {in_survey.total()} in the survey.\n"
  text.add(suggestion(frame.size_for(plan.matching_size)))

  served = internet.served(survey.links, gateways)
  unserved = Tally.of(survey.nodes().filter(node => not served.has(node)))
  if unserved.count > 0 {
    text.add("No route to a gateway: {node_list(survey, unserved)}.\n")
  }

  for failure in worst_first(in_map, plan.map) {
    cut_off = in_map.cut_off_by.get(failure) else panic("it's one of the keys")
    text.add(risk(survey, failure, cut_off, in_survey.count(failure)))
  }

  text
}

fn suggestion(limit: Int) -> Text {
  if limit > frame.max_bytes { return "No limit is enough to match the survey.\n" }
  "A limit of {limit} is enough to match the survey.\n"
}

// Ties put nodes first, by number, and then links in the map's order, which is the survey's.
fn worst_first(in_map: Exposure, map: [Link]) -> List<WeakPoint> {
  claim result.all_distinct(failure => failure)
  claim every failure: WeakPoint { result.has(failure) == in_map.cut_off_by.has(failure) }

  var position_of = Map<Link, Int>()
  for at, link in map { position_of[link] = at }

  in_map.cut_off_by.keys().sorted_by(failure => match failure {
    :node(node) => (-in_map.count(failure), 0, Int(node))
    :link(link) => (-in_map.count(failure), 1, position_of.get(link) else panic("it's in the map"))
  })
}

fn risk(survey: Survey, failure: WeakPoint, cut_off: Tally, count_in_survey: Size) -> Text {
  counts = "{cut_off.count} in this map, {count_in_survey} in the survey"
  "Losing {point_name(survey, failure)} cuts off {counts}.\n  {node_list(survey, cut_off)}\n"
}

fn node_list(survey: Survey, nodes: Tally) -> Text {
  name_some(nodes.lowest, nodes.count, node => node_name(survey, node))
}

fn omissions(survey: Survey, plan: Plan) -> Text {
  proved require network.repeats_no_pair(plan.map)
  proved require every link in plan.omitted { not plan.map.has(link) }

  // Each omitted link gets one entry, in order, which is written from just what it would bypass.
  claim omission.calls.size == plan.omitted.size
  claim before omission(_, link, bypassed) {
    plan.omitted.get(omission.calls.size) == link
      and weak_points.are_bypassed(bypassed, link, plan.map)
  }

  if plan.omitted.is_empty() { return "Nothing was left out.\n" }

  var text = "The frame is full, which leaves out {plan.omitted.size.with_noun("link")}:\n"
  var weak = WeakPoints.of(plan.map)
  for link in plan.omitted { text.add(omission(survey, link, weak.bypassed_by(link))) }
  text
}

fn omission(survey: Survey, link: Link, bypassed: [WeakPoint]) -> Text {
  claim any reason(_, given) returned text { given == bypassed and result.ends_with(text + "\n") }

  names = "{survey.name(link.a)} to {survey.name(link.b)}"
  "{link.a}-{link.b}, {names}, quality {link.quality}\n  {reason(survey, bypassed)}\n"
}

fn reason(survey: Survey, bypassed: [WeakPoint]) -> Text {
  claim result.starts_with(if bypassed.is_empty() { "Spare:" } else { "No room:" })

  if bypassed.is_empty() {
    return "Spare: no single failure separates its ends in this map."
  }

  names = name_some(bypassed, bypassed.size, point => point_name(survey, point))
  "No room: it would bypass {names}."
}

// Names the first few of `count` things, and counts the rest. `items` needs only those few.
fn name_some<T>(items: [T], count: Size, name: fn(T) -> Text) -> Text {
  names = items.first_items(max_named).map(name).join(", ")
  if count > max_named { "{names} and {count - max_named} more" } else { names }
}

fn point_name(survey: Survey, point: WeakPoint) -> Text {
  match point {
    :node(node) => "node {node_name(survey, node)}"
    :link(link) => "link {link.a}-{link.b}"
  }
}

fn node_name(survey: Survey, node: u16) -> Text { "{node} ({survey.name(node)})" }
