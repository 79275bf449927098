// The toasts that tell her how a change went.
import widgets/toasts
import ../rules/experiment { Refusal }
import ../store
import ../words

// Tells her of a change, unless it couldn't be saved. Then StorageTrouble tells her that instead.
pub fn announce(text: Str, kind: toasts.Kind = :success, duration: Duration = 5s) {
  if not store.has_save_failed { toasts.show(text, kind: kind, duration: duration) }
}

pub fn refuse(refusal: Refusal) { toasts.show(words.refusal(refusal), kind: :error) }
