// Jobs as each edition of the page saved them. The fields are spelled out here, and not taken from
// `Job`, so that a change to it can't change what the tests take for an older job.
import json
import ./job { Job }

// A job with these differences marked for repair, and one step ticked.
pub fn begun_job(plan_text: Str, report_text: Str, marked_ids: [Text]) -> Job {
  var job = Job(plan_text: plan_text, report_text: report_text)
  for id in marked_ids { job.decide(id, :repair) }
  job.set_ticked(0, true)
  job
}

// Skipping came partway through edition 4, so a job of that edition may have its fields or not.
pub fn as_saved_by(edition: Int, job: Job, has_skip_fields: Bool = false) -> Text {
  var saved = json.object()
    .put("plan_text", job.plan_text)
    .put("report_text", job.report_text)
    .put("decisions", job.decisions)
  if edition > 4 or has_skip_fields {
    saved = saved.put("skipped", job.skipped).put("kept_steps", job.kept_steps)
  }

  saved = saved.put("steps_done", job.steps_done)
  if edition >= 1 { saved = saved.put("has_current_ticks", true) }
  if edition >= 2 { saved = saved.put("ticked_edition", edition) }
  saved.finish()
}

pub fn read_job(saved: Str) -> Job {
  json.try_decode<Job>(saved) else panic("a job of any edition can be read")
}
