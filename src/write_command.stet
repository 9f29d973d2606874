// `meshmap write`, which reads a survey, saves its frame, and then prints the report.
import io
import ./failure { Failure }
import ./file_access
import ./frame
import ./legacy { Legacy }
import ./network { Link }
import ./old_code
import ./plan
import ./report
import ./settings { Settings }
import ./survey { Survey }

pub fn run(survey_path: Path, settings: Settings, out: Path) {
  // The report is about the frame that was saved, and a run that succeeds has printed it.
  claim before report.describe(surveyed, chosen, _, described) {
    any write_map(links, given, _) returned saved {
      links == surveyed.links and saved == chosen and given == described
    }
  }

  claim if succeeds {
    any report.describe(_, _, _, _) returned text { io.printed() == text.bytes }
  }

  surveyed = read_survey(survey_path)
  check_gateways(settings.gateways, surveyed)
  file_access.check_out(out, survey_path)
  chosen = write_map(surveyed.links, settings, out)
  old_map = old_code.old_map(surveyed.links, settings.limit)
  text = report.describe(surveyed, chosen, old_map, settings)
  io.write_stdout(text) catch e {
    message = "the frame was saved, but the report is incomplete: {e}"
    fail Failure { trouble: :report_not_printed, message }
  }
}

fn read_survey(path: Path) -> Survey {
  claim if fails failure { failure.trouble is :bad_input }

  contents = file_access.read_file(path)
  survey.parse(contents) catch e {
    message = match e {
      survey.BadLine(line) => "line {line.number}: {line.problem.message}"
      survey.NoNodes(_) => "the survey lists no nodes"
    }

    fail Failure { trouble: :bad_input, message }
  }
}

fn check_gateways(gateways: [u16], surveyed: Survey) {
  claim if fails failure { failure.trouble is :bad_input }

  if gateways.first_where(node => not surveyed.has_node(node)) is some(unknown) {
    fail Failure { trouble: :bad_input, message: "gateway {unknown} isn't in the survey" }
  }
}

// Saves the frame for this survey's links, once the old C code has agreed with it.
fn write_map(links: [Link], settings: Settings, out: Path) -> plan.Plan {
  spec limit = settings.limit
  proved require network.repeats_no_pair(links)
  claim before io.save(path, bytes, _) { path == out and bytes.size <= limit }

  claim before io.save(_, bytes, _) {
    any Legacy.decode(checked) returned map {
      checked == bytes
        and frame.holds(bytes, map)
        and network.keeps_connected(map, links)
        and every link in map { links.has(link) }
    }
  }

  claim before io.save(_, bytes, _) {
    if frame.size_for(links.size) <= limit {
      any Legacy.encode(given, given_limit) returned old_bytes {
        given == links and given_limit == limit and old_bytes == bytes
      }
    }
  }

  // The frame holds the plan's map, so all that `plan.choose` claims is true of the frame.
  claim before io.save(_, bytes, _) {
    any plan.choose(given, given_settings) returned chosen {
      given == links and given_settings == settings and frame.holds(bytes, chosen.map)
    }
  }

  claim if succeeds {
    any io.save(_, bytes, _) returned _ { frame.holds(bytes, result.map) }
  }

  claim if succeeds {
    any plan.choose(given, given_settings) returned chosen {
      given == links and given_settings == settings and result == chosen
    }
  }

  claim if succeeds {
    result.omitted == links.filter(link => not result.map.has(link))
  }

  claim io.save called
    or plan.no_connected_map_fits(links, limit)
    or old_code.check_file_size_limit failed
  claim if fails failure {
    failure.trouble is :refused | :no_room_for_sandbox | :frame_not_saved
      and io.save never returned _
  }

  chosen = plan.choose(links, settings) catch e { fail refusal(e, settings.limit) }
  bytes = frame.encode(chosen.map)
  old_code.check_file_size_limit()
  old_code.check_frame(bytes, chosen.map, links, settings.limit)
  io.save(out, bytes) catch e { fail Failure { trouble: :frame_not_saved, message: "{e}" } }
  chosen
}

fn refusal(too_small: plan.TooSmall, limit: u16) -> Failure {
  links = too_small.skeleton_size.with_noun("link")
  needed = frame.size_for(too_small.skeleton_size)
  obstacle = if needed > frame.max_bytes {
    "no frame can be over {frame.max_bytes}"
  } else {
    "the limit is {limit}"
  }

  Failure {
    trouble: :refused,
    message: "refused: a connected map takes {needed} bytes ({links}), and {obstacle}",
  }
}
