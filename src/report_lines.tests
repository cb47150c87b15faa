// Helpers that read a report's lists as lines of text, which a test can compare at a glance.
import json { Json }
import server/scenarios { Reply }

data Recorded { by: Text }

data DateChange is Json { kind: Text, from: Text, to: Text, reason: Text?, recorded: Recorded }

pub fn date_changes(report: Reply) -> List<Text> {
  json.decode<List<DateChange>>(report.json_at("date_changes")).map(it => {
    "{it.kind} {it.from} to {it.to} by {it.recorded.by}: {it.reason else "no reason"}"
  })
}

data NameChange is Json { from: Text, to: Text, recorded: Recorded }

pub fn name_changes(report: Reply) -> List<Text> {
  changes = json.decode<List<NameChange>>(report.json_at("name_changes"))
  changes.map(it => "{it.from} to {it.to} by {it.recorded.by}")
}

data StartChange is Json { from: Int?, to: Int, after_steps: Int, reason: Text, recorded: Recorded }

pub fn start_changes(report: Reply) -> List<Text> {
  json.decode<List<StartChange>>(report.json_at("start_changes")).map(it => {
    from = it.from.map(item => "{item}") else "none"
    "{from} to {it.to} after {it.after_steps} by {it.recorded.by}: {it.reason}"
  })
}

data Step { number: Int, counts_as: Text? }
data Sitting is Json { path: List<Step> }

// Returns the whole path, with what each step counts as, as in "1 null, 6 scored".
pub fn counted_path(report: Reply) -> Text {
  sittings = json.decode<List<Sitting>>(report.json_at("sittings"))
  steps = sittings.flat_map(sitting => sitting.path)
  steps.map(step => "{step.number} {step.counts_as else "null"}").join(", ")
}
