// Says what went in the frame, how it compares, and why each other link was left out.
import ./frame
import ./network { Link }
import ./plan { Plan }
import ./skeleton
import ./survey { Survey }
import ./weak_points { WeakPoint, WeakPoints }

// A long loop can bypass thousands of weak points, so the rest are only counted.
const max_named = 3

// `old_map` is what the old writer would have sent at the same limit.
pub fn describe(survey: Survey, plan: Plan, old_map: [Link]) -> Text {
  proved require network.repeats_no_pair(plan.map) and network.repeats_no_pair(old_map)
  proved require every link in plan.omitted { not plan.map.has(link) }
  claim omissions.calls.size == 1
  claim any omissions(_, given) returned text { given == plan and result.ends_with(text) }

  spare_count = plan.map.size - plan.skeleton.size - plan.bypasses.size
  var text = "Wrote {frame.size_for(plan.map.size)} bytes: "
  text.add("{plan.skeleton.size.with_noun("skeleton link")}, ")
  text.add("{plan.bypasses.size.with_noun("bypass", "bypasses")} and ")
  text.add("{spare_count.with_noun("spare")}.\n\n")

  text.add(row("", "links", "separate parts", "single points of failure"))
  text.add(measure("Survey", survey.links, survey.node_count()))
  text.add(measure("This map", plan.map, survey.node_count()))
  text.add(measure("Old writer", old_map, survey.node_count()))
  text + "\n" + omissions(survey, plan)
}

fn row(title: Str, links: Str, parts: Str, weak: Str) -> Text {
  "{title.pad_end(10)}{links.pad_start(8)}{parts.pad_start(16)}{weak.pad_start(26)}\n"
}

fn measure(title: Str, map: [Link], node_count: Size) -> Text {
  proved require network.repeats_no_pair(map)

  // Each node starts as a part of its own, and each link of a skeleton joins two parts.
  parts = node_count - skeleton.find(map).count(flag => flag)
  row(title, "{map.size}", "{parts}", "{WeakPoints.of(map).count()}")
}

fn omissions(survey: Survey, plan: Plan) -> Text {
  proved require network.repeats_no_pair(plan.map)
  proved require every link in plan.omitted { not plan.map.has(link) }

  // Each omitted link gets one entry, in order, which is written from just what it would bypass.
  claim omission.calls.size == plan.omitted.size
  claim before omission(_, link, bypassed) {
    plan.omitted.get(omission.calls.size) == link
      and weak_points.are_bypassed(bypassed, link, plan.map)
  }

  if plan.omitted.is_empty() { return "Nothing was left out.\n" }

  var text = "The frame is full, which leaves out {plan.omitted.size.with_noun("link")}:\n"
  var weak = WeakPoints.of(plan.map)
  for link in plan.omitted { text.add(omission(survey, link, weak.bypassed_by(link))) }
  text
}

fn omission(survey: Survey, link: Link, bypassed: [WeakPoint]) -> Text {
  claim any reason(_, given) returned text { given == bypassed and result.ends_with(text + "\n") }

  names = "{survey.name(link.a)} to {survey.name(link.b)}"
  "{link.a}-{link.b}, {names}, quality {link.quality}\n  {reason(survey, bypassed)}\n"
}

fn reason(survey: Survey, bypassed: [WeakPoint]) -> Text {
  claim result.starts_with(if bypassed.is_empty() { "Spare:" } else { "No room:" })

  if bypassed.is_empty() {
    return "Spare: no single failure separates its ends in this map."
  }

  names = bypassed.first_items(max_named).map(point => name(survey, point)).join(", ")
  rest = if bypassed.size > max_named { " and {bypassed.size - max_named} more" } else { "" }
  "No room: it would bypass {names}{rest}."
}

fn name(survey: Survey, point: WeakPoint) -> Text {
  match point {
    :node(node) => "node {node} ({survey.name(node)})"
    :link(link) => "link {link.a}-{link.b}"
  }
}
