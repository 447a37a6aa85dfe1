// What the timing scripts share. This has no `main`, so it isn't run by itself.

import defaults { Rule, Rules, Value, constant, rule }
import json { Json }

pub data Wrong { job: Text }
pub data TooSlow { job: Text }

// A job that's being timed, and what each of its stages has taken.
pub type Job {
  name: Text,
  limit: Duration,
  started: MonotonicTime,
  stage_started: MonotonicTime,
  stages: List<Text> = [],
}

pub fn Job.start(name: Str, limit: Duration) -> Job {
  now = Clock.monotonic()
  Job { name, limit, started: now, stage_started: now }
}

pub fn Job.end_stage(edit self, stage: Str) {
  now = Clock.monotonic()
  @stages.push("{stage} {(now - @stage_started).ms()} ms")
  @stage_started = now
}

// Prints the times, unless the job's answer is wrong or it has taken too long in all.
pub fn Job.finish(self, is_right: Bool) {
  if not is_right { fail Wrong { job: @name } }
  if Clock.monotonic() - @started > @limit { fail TooSlow { job: @name } }
  Console.print("{@name}: {@stages.join(", ")}")
}

// Returns the JSON of a list that has this item `count` times.
pub fn items(count: Size, item: Str) -> Text { "[" + List.filled(count, item).join(",") + "]" }

// Returns the JSON of a section whose entries are named r0, r1 and so on, and take turns at being
// each of these.
pub fn entries(count: Size, turns: [Str]) -> Text {
  `{` + List.filled_by(count, index => "\"r{index}\":{turns[index % turns.size]}").join(",") + `}`
}

pub data Retry { limit: Int?, delay: Int? }

// The file turns `retry.limit` off, and has these other fields. It's as short as it can be, so
// saving has to give it back.
pub fn save<T: Json + Owned>(name: Str, declared: [Rule], fields: Str, limit: Duration) {
  rules = Rules.new(declared + [rule("retry.limit", constant(3))])
  file = Value.parse(`{"retry":{"limit":null},` + fields + `}`)
  var job = Job.start(name, limit)
  settings = rules.load_settings<T>(file)
  job.end_stage("load")
  saved = rules.strip_settings(settings)
  job.end_stage("save")
  job.finish(saved == file)
}
