// A plan that was saved, so that a later run can carry out just what its preview showed.
//
// Its file is a line with a checksum, and then a line of JSON.
import codec
import json { Json }
import sha256
import ./crashes { Crash }
import ./failures { Failure }
import ./ledgers { Ledger, Receipt }
import ./plans { Plan }
import ./survey { Rules }

pub data SavedPlan {
  id: Text,             // This tells two plans apart, even if they showed the same.
  folder: Text,         // This is the full path, with links resolved.
  ledger_digest: Text,  // This is of the ledger that the saved found.
  budget: Size,
  rules: Rules,
  failures: List<Failure>,
  verdicts: Map<Text, Verdict>,  // This has each grouped dump, by its crash's id.
}

pub data Verdict { failure: Text, is_removed: Bool }

SavedPlan is Json { is_saved = true }

pub data NotAPlan {}

pub type Stale = other_folder(Text) | ledger_changed

pub Stale is Shown {
  fn text(self) -> Text {
    match self {
      :other_folder(folder) => "the plan is for another folder, {folder}"
      :ledger_changed => "the ledger has changed since the plan was made"
    }
  }
}

pub fn of(plan: Plan, rules: Rules, folder: Str, id: Str) -> SavedPlan {
  // Each verdict is one that the plan gave.
  claim every crash_id, verdict in result.verdicts {
    any at, found in plan.survey.found {
      found.crash.id == crash_id
        and found.crash.failure == verdict.failure
        and (plan.fates.get(at) == :remove) == verdict.is_removed
    }
  }

  claim every found in plan.survey.found { result.verdicts.has(found.crash.id) }
  claim result.budget == plan.budget

  var verdicts = Map<Text, Verdict>()
  for at, found in plan.survey.found {
    verdicts[found.crash.id] = Verdict {
      failure: found.crash.failure,
      is_removed: plan.fates[at] == :remove,
    }
  }

  SavedPlan {
    id,
    folder,
    ledger_digest: ledgers.digest(plan.survey.ledger),
    budget: plan.budget,
    rules,
    failures: plan.survey.failures,
    verdicts,
  }
}

pub fn SavedPlan.removes(self, crash: Crash) -> Bool { @verdicts.get(crash.id)?.is_removed == true }

// The ledger has to be as the preview found it, or as a run of this plan left it.
pub fn SavedPlan.is_up_to_date(self, ledger: Ledger) -> Bool {
  digest = ledgers.digest(ledger)
  digest == @ledger_digest or ledger.receipt == Receipt { plan: @id, digest }
}

pub fn encode(saved: SavedPlan) -> Text {
  body = "{json.encode(saved)}\n"
  "{heading(body)}\n{body}"
}

pub fn decode(contents: [u8]) -> SavedPlan {
  (first_line, some(body)) = contents.cut('\n') else fail NotAPlan {}
  if first_line != heading(body).bytes { fail NotAPlan {} }
  json.decode_saved<SavedPlan>(body) catch _ { fail NotAPlan {} }
}

fn heading(body: [u8]) -> Text { "thinner plan {codec.hex(sha256.sha256(body))}" }
