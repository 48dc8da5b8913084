// Whether each checkpoint may go ahead.
import json { Json }
import ./clashes { judge }
import ./history { History }
import ./names { Name }
import ./terms { show_terms, terms_by_checkpoint, TermsView }

pub data CheckpointView is Json { terms: List<TermsView> }

pub fn list_checkpoints(history: History) -> Map<Name, CheckpointView> {
  by_name = terms_by_checkpoint(history)
  Map.of(by_name.keys().sorted(), name => {
    outcome = judge(history, by_name[name])
    (name, CheckpointView { terms: show_terms(history, by_name[name], outcome) })
  })
}
