// How verdicts and conditions are worded and colored, wherever they're shown.
import extra/data_table { FilterOption }
import ../../share/condition { Condition }
import ../../share/wear { Verdict }

pub table tone(verdict: Verdict) -> Literal {
  :worn_out or :wont_last or :near_discard => "danger"
  :unmeasured                              => "warning"
  :unprojected                             => "unknown"
  :sound                                   => "success"
}

table wording(verdict: Verdict) -> Str {
  :worn_out     => "Replace: worn out"
  :wont_last    => "Replace: won't last"
  :near_discard => "Replace: near discard"
  :unmeasured   => "Not measured"
  :unprojected  => "Can't project yet"
  :sound        => "Sound"
}

pub view VerdictBadge(verdict: Verdict) {
  <span class="badge {tone(verdict)}">{wording(verdict)}</span>
}

pub fn verdict_options() -> List<FilterOption> {
  Verdict.all.map(it => FilterOption { value: it.name, label: wording(it) })
}

table condition_tone(condition: Condition) -> Literal {
  :has_marked_parts or :incomplete => "danger"
  :on_deck                         => "primary"
  :overdue or :unmeasured          => "warning"
  :unprojected                     => "unknown"
  :sound                           => "success"
}

// A more urgent condition doesn't hide that the mooring is on deck.
pub view ConditionBadge(condition: Condition, is_on_deck: Bool) {
  <span class="badge {condition_tone(condition)}">{condition.label}</span>
  if is_on_deck and condition is not :on_deck { <OnDeckBadge/> }
}

pub view OnDeckBadge() {
  " "
  <span class="badge {condition_tone(:on_deck)}">{Condition.on_deck.label}</span>
}

pub fn condition_options() -> List<FilterOption> {
  Condition.all.map(it => FilterOption { value: it.name, label: it.label })
}
