// What the plan has to show of its checkpoints. Only proofs use these, and the code that works them
// out mustn't share them.
part of checkpoints

// A checkpoint is listed just if a message that counts has set it.
pub spec fn are_checkpoints_right(history: History, views: Map<Name, CheckpointView>) -> Bool {
  every name: Name {
    match views.get(name) {
      some(view) => terms_for(history, name).size > 0
        and is_checkpoint_right(history, terms_for(history, name), view)
      none => terms_for(history, name).size == 0
    }
  }
}

spec fn is_checkpoint_right(
  history: History,
  instructions: [Instruction<Terms>],
  view: CheckpointView,
) -> Bool {
  opaque
  are_terms_right(history, instructions, view.terms)
    and if has_open_clash(history, instructions) {
      view.status is :terms_clash and view.signers.size == 0
    } else {
      every given in instructions {
        if stands(history, instructions, given) { follows_terms(history, given.value, view) }
      }
    }
}

spec fn follows_terms(history: History, terms: Terms, view: CheckpointView) -> Bool {
  view.status == readiness_of(history, terms) and are_signers_right(history, terms, view.signers)
}

spec fn are_signers_right(history: History, terms: Terms, signers: Map<Name, SignerView>) -> Bool {
  every name in terms.signers.sorted { signers.has(name) } and every name, signer in signers {
    terms.signers.sorted.has(name) and is_signer_right(history, name, terms.details.sorted, signer)
  }
}

// It has been set, and isn't in a clash.
pub spec fn is_settled(history: History, detail: Name) -> Bool {
  instructions = instructions_for(history, detail)
  instructions.size > 0 and not has_open_clash(history, instructions)
}

spec fn readiness_of(history: History, terms: Terms) -> Readiness {
  details = terms.details.sorted
  if any detail in details { not is_settled(history, detail) } { return :not_agreed }
  if any name in terms.signers.sorted { not has_signed(history, name, details) } {
    return :needs_signing
  }

  :clear
}

// The message at `at` approves the detail's agreed value, and its writer knew of every other value
// that anyone has given it.
spec fn approves_knowingly(history: History, at: Size, detail: Name) -> Bool {
  history.entries.get(at)?.message.approve.get(detail) is some(value)
    and is_agreed_value(history, detail, value)
    and every other, entry in history.entries {
      if entry.message.set.get(detail) is some(given) and given != value {
        other == at or history.had_seen(at, other)
      }
    }
}

// The harm that mustn't happen is a handover behind a signer's back. So when a checkpoint is clear,
// whoever is named by any terms that still stand has knowingly approved all that those cover, in
// one message of their own, which they haven't dismissed.
pub proof fn nothing_clears_behind_a_signers_back(
  history: History,
  views: Map<Name, CheckpointView>,
  name: Name,
  given: Instruction<Terms>,
  signer: Name,
) {
  require are_checkpoints_right(history, views) and views.get(name)?.status == :clear
  require stands(history, terms_for(history, name), given)
    and given.value.signers.sorted.has(signer)

  claim any at, entry in history.entries {
    writer_of(entry.id) == signer
      and not history.has_dismissed(entry.id)
      and every detail in given.value.details.sorted { approves_knowingly(history, at, detail) }
  }

  prove has_signed(history, signer, given.value.details.sorted)
  prove every at in 0..history.entries.size {
    every detail in given.value.details.sorted {
      if approval_status(history, at, detail) == :holds { approves_knowingly(history, at, detail) }
    }
  }
}
