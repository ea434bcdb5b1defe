// Small labels that several panels share.
import ../rules/names { Name }
import ../rules/reading { Verdict }

// A chick's name, after the colored ring that it wears.
pub view Ringed(name: Name) {
  <span class="ringed"><span class="ring" style.border-color={name.color}></span>{name.label}</span>
}

pub view VerdictBadge(verdict: Verdict) {
  <span class="verdict is-{verdict.name}">{verdict.label}</span>
}
