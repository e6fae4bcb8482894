// Each verdict has a shape as well as a color, for color-blind readers and gray printouts.
import icons { Icon }
import ../../share/verdicts { Verdict }

pub view VerdictIcon(verdict: Verdict) {
  match verdict {
    :clean => <Icon name={icons.check}/>
    :rough => <Icon name={icons.activity}/>
    :damaging => <Icon name={icons.x}/>
  }
}

// The class that gives a square its colors, in style.css.
pub table paint(verdict: Verdict?) -> Literal {
  some(:clean)    => "is-clean"
  some(:rough)    => "is-rough"
  some(:damaging) => "is-damaging"
  none            => "is-untried"
}

pub view VerdictBadge(verdict: Verdict, is_standing: Bool) {
  if is_standing {
    <span class="badge verdict {paint(verdict)}">
      <VerdictIcon verdict={verdict}/>{verdict.label}
    </span>
  } else {
    <span class="badge verdict is-untried">"{verdict.label}, withdrawn"</span>
  }
}
