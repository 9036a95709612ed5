import widgets/toasts

// Tells her why a press has changed nothing, for long enough to read it.
pub fn refuse(why: Str) { toasts.show(why, kind: :warning, duration: 10s) }
