// How a verdict is worded and colored, wherever it's shown.
import ../../share/wear { Verdict }

pub table tone(verdict: Verdict) -> Literal {
  :worn_out or :wont_last => "danger"
  :unprojected            => "unknown"
  :sound                  => "success"
}

table wording(verdict: Verdict) -> Str {
  :worn_out    => "Replace: worn out"
  :wont_last   => "Replace: won't last"
  :unprojected => "Can't project yet"
  :sound       => "Sound"
}

pub view VerdictBadge(verdict: Verdict) {
  <span class="badge {tone(verdict)}">{wording(verdict)}</span>
}
