// Rewords the server's refusals for whoever is reading them.
import calls { CallError }
import locale
import time

// The server doesn't know the reader's time zone, so it says in UTC when they can write again. A
// refusal that doesn't end in a time stays as it is.
pub fn in_local_time(refusal: CallError) -> CallError {
  (start, some(last_word)) = refusal.message.cut_last(' ') else return refusal
  shown = local_time(last_word) else return refusal
  CallError { ..refusal, message: "{start} {shown}." }
}

fn local_time(last_word: Str) -> Text? {
  exact = try time.parse(try last_word.strip_suffix("."))
  at = exact.round_up(1s)  // A moment earlier, they would still be refused.
  day = locale.relative_date(try locale.local_date(at), try locale.local_date(Clock.now()))
  "{locale.moment_time(at, style: :medium)} {day}"
}
